import shading { Vec2, vec2 }
import ../life/fish { Fish }
import ../life/swamp { note_gulps }
import ../rules/lung { Air }
import ../testing/swamps { fish_at, set_followed, swamp_of }
import ./rows { Row, rows_for }

// A fish that keeps this rhythm. Its own is 21,000, and it can keep time with 20,000.
fn keeping(rhythm: Rhythm, at: Vec2, air: Air = 26_000) -> Fish {
  Fish { ..fish_at(at, air: air, capacity: 26_000), rhythm }
}

fn roll_of(swamp: Swamp) -> List<Row> { rows_for(swamp.school.fish, swamp.minute, swamp.warmth) }

// Each row's name, fish, gulps and catches.
fn figures(watch: Watch, swamp: Swamp) -> List<(Text, Int, Int, Int)> {
  roll_of(swamp)
    .map(row => (watch.names.of(row.group), Int(row.fish), row.sums.gulps, row.sums.caught))
}

test "a tenth stray makes a company, which takes its rhythm's gulps but not the tenth's old ones" {
  // They all bolt at once, and the tenth is nearest to the surface.
  nine = List.filled_by(9, k => keeping(20_000, vec2(F32(k) - 44, 9), air: 5_001))
  others = [keeping(21_000, vec2(-40, 1), air: 5_001), keeping(21_500, vec2(40, 40))]
  var swamp = swamp_of(nine + others)
  note_gulps(edit swamp, List.filled(20, 20_000) + [21_000, 21_000, 21_000])
  var watch = Watch()
  while swamp.school.fish[9].diver.course != :gulping {
    expect figures(watch, swamp) == [("Strays", 11, 23, 0)]
    watch.tick(edit swamp)
  }

  expect figures(watch, swamp) == [("Sedge", 10, 21, 0), ("Strays", 1, 3, 0)]
}

test "choosing a row follows it, choosing another switches, and choosing it again lets go" {
  company = List.filled(10, keeping(20_000, vec2(0, 30)))
  var swamp = swamp_of(company + List.filled(2, keeping(21_000, vec2(0, 30))))
  var watch = Watch()
  watch.tick(edit swamp)
  set_followed(edit swamp, 11)
  expect watch.prominences(swamp) == List.filled(12, Prominence.plain)

  watch.choose(:company(20_000))
  expect watch.prominences(swamp) == List.filled(10, Prominence.bright) + [:dim, :bright]
  watch.choose(:strays)
  watch.tick(edit swamp)
  expect watch.prominences(swamp) == List.filled(10, Prominence.dim) + [:bright, :bright]
  watch.choose(:strays)
  expect watch.prominences(swamp) == List.filled(12, Prominence.plain)
}

// Of a company of ten, the first fish bolts alone beside the heron, and the rest stay far away.
fn about_to_lose_one() -> Swamp {
  rest = List.filled_by(9, k => keeping(20_000, vec2(F32(k) - 44, 35)))
  strays = [keeping(21_500, vec2(40, 40))]
  var swamp = swamp_of([keeping(20_000, vec2(9, 2), air: 5_001)] + rest + strays)
  note_gulps(edit swamp, List.filled(7, 20_000) + [21_500])
  swamp
}

test "a followed company of ten that loses a fish breaks up, and comes back under its old name" {
  set_time_limit(120s)
  var swamp = about_to_lose_one(), watch = Watch()
  while swamp.heron.act != :striking { watch.tick(edit swamp) }
  watch.choose(:company(20_000))
  set_followed(edit swamp, 0)
  expect figures(watch, swamp) == [("Sedge", 10, 8, 0), ("Strays", 1, 1, 0)]

  while swamp.heron.act == :striking { watch.tick(edit swamp) }
  expect swamp.heron.act == :swallowing and swamp.school.fish[0].rhythm == 21_000
  expect figures(watch, swamp) == [("Strays", 11, 9, 1)]
  expect watch.prominences(swamp) == List.filled(11, Prominence.plain)
  expect watch.company_name(swamp, swamp.school.fish[1]) is none

  for _ in 0..5 * 60 {
    expect watch.notices.map(notice => notice.news) == [News.fish_caught, :broken_up(20_000)]
    watch.tick(edit swamp)
  }

  expect watch.notices.is_empty()
  while roll_of(swamp).size == 1 { watch.tick(edit swamp) }
  expect roll_of(swamp)[0].group == :company(20_000) and figures(watch, swamp)[0].0 == "Sedge"
  expect watch.chosen_row is none and watch.notices.is_empty()
  expect watch.company_name(swamp, swamp.school.fish[1]) == "Sedge"
}

test "nothing is said of a catch or a break-up that the viewer isn't following" {
  var swamp = about_to_lose_one(), watch = Watch()
  set_followed(edit swamp, each(none, some(1)))
  watch.choose(:strays)
  while swamp.heron.act != :swallowing { watch.tick(edit swamp) }
  expect roll_of(swamp).size == 1 and watch.notices.is_empty() and watch.chosen_row == Group.strays
}

test "whatever is followed, every fish does just what it does when nobody is watching" {
  set_time_limit(120s)
  var watched = Swamp(each(1, 2), 30), watch = Watch()
  watched.warmth = 36
  var alone = copy watched
  for tick in 0..90 * 60 {
    if tick % 97 == 0 {
      all = roll_of(watched)
      watch.choose(all[tick % all.size].group)
      set_followed(edit watched, tick % watched.school.fish.size)
    }

    if watched.heron.act == :striking { set_followed(edit watched, watched.heron.prey.index) }
    watch.tick(edit watched)
    alone.tick()
    expect watched.school.fish == alone.school.fish
  }

  expect watched.tally == alone.tally and alone.tally.together.taken + alone.tally.alone.taken > 0
}
