import ../life/swamp { Swamp }
import ../rules/diver { Diver }
import ../rules/lung { Air }
import ../rules/place { Place }

// A fish that's well below the surface, and has just been brought down to this much air.
fn fish_with(air: Air, rhythm: Int = 20_000) -> Fish {
  deep = Place { x: 0, depth: 31_250 }
  var diver = Diver(25_000, air + 8, deep)
  diver.tick(20, deep, [], false)
  Fish { diver, quirk: 0, rhythm }
}

// This one bolts at its reserve, and takes 125 ticks to get to the surface.
fn gulper() -> Fish {
  var fish = fish_with(5_000)
  while fish.diver.course != :gulping { fish.diver.tick(20, fish.diver.place, [], false) }
  expect fish.diver.lung.air == 4_000
  fish
}

fn due_with_lowest(air: Air, warmth: Warmth) -> Int? {
  strays = [fish_with(5_001, rhythm: 19_000)]
  company = [gulper(), fish_with(air)] + List.filled(8, fish_with(12_000))
  rows_for(strays + company, Minute(), warmth)[0].due_in
}

test due_with_lowest {
  9_500, 27 => 5
  9_500, 36 => 4
  9_500, 20 => 10
  9_501, 27 => 6
  5_001, 27 => 1
  5_000, 27 => 0
}

test "a company is due now if all are gulping or one is past its reserve, and strays never are" {
  var late = fish_with(5_000)
  for _ in 0..100 { late.diver.tick(36, late.diver.place, [], false) }
  company = each(List.filled(10, gulper()), List.filled(9, fish_with(12_000)) + [late])
  rows = rows_for(company + [fish_with(6_000, rhythm: 19_000)], Minute(), 20)
  expect rows.map(row => row.due_in) == [some(0), none]
}

test "a swamp with no fish has just a row of strays" {
  bars = List.filled(60, Counts {})
  expect rows_for([], Minute(), 27)
    == [Row { group: :strays, fish: 0, due_in: none, bars, sums: Counts {} }]
}

test "companies come quickest first, whatever their size, and nine fish are strays" {
  sizes = [(30_000, 10), (21_000, 9), (14_000, 11), (22_000, 12), (40_000, 1)]
  school = sizes.flat_map(((rhythm, size)) => List.filled(size, fish_with(9_000, rhythm: rhythm)))
  expect rows_for(school, Minute(), 27).map(row => (row.group, Int(row.fish)))
    == [(:company(14_000), 11), (:company(22_000), 12), (:company(30_000), 10), (:strays, 10)]
}

test "a gulp passes along the strip from its last bar to its first, and then leaves the sums" {
  var last = Minute()
  for _ in 0..10 { last.begin_next_second() }
  last.note(20_000, :gulp(true))
  for second in 10..=70 {
    strays = rows_for([], last, 27)[0]
    lone = Counts { gulps: 1, alone: 1 }
    expect strays.bars == List.filled_by(60, k => if k == 69 - second { lone } else { Counts {} })
    expect strays.sums == if second < 70 { lone } else { Counts {} }
    last.begin_next_second()
  }
}

test "all through the first minute, the rows add up to the swamp's fish and its tally" {
  set_time_limit(120s)
  var swamp = Swamp(1, 40)
  swamp.warmth = 36
  while swamp.ticks < 60 * 60 - 1 {
    swamp.tick()
    rows = rows_for(swamp.school.fish, swamp.minute, swamp.warmth)
    (together, alone) = (swamp.tally.together, swamp.tally.alone)
    expect rows.sum(row => row.fish) == 176
    expect rows.size == swamp.school.census().company_count() + 1
    for counts in [rows.map(row => row.sums), rows.flat_map(row => row.bars)] {
      expect counts.sum(one => one.gulps) == together.gulps + alone.gulps
      expect counts.sum(one => one.alone) == alone.gulps
      expect counts.sum(one => one.caught) == together.taken + alone.taken
    }
  }

  expect swamp.school.census().company_count() > 2 and swamp.tally.alone.taken > 0
}
