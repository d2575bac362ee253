// Which fish a press picks, judged by what the fish's shader paints at that place.
import random
import shading { Vec2, vec2 }
import ../draw/fish_art { FishArt, opacity_at }
import ../life/swamp { Swamp, set_ticks }
import ../roll/watch { Watch }
import ../testing/swamps { fish_at, plain_press, set_followed, swamp_of }
import ./hand { press }

// The fish in the order that they're painted: far before near, a chosen row's after the rest, and
// the followed one last.
fn painting_order(swamp: Swamp, watch: Watch) -> List<Int> {
  (all, census) = (swamp.school.fish, swamp.school.census())
  List
    .filled_by(all.size, index => index)
    .sorted_by(
      index => (
        swamp.viewer.followed_index() == index,
        watch.chosen_row == census.group_of(all[index].rhythm),
        -all[index].distance(),
      )
    )
}

fn nearest_within_8(swamp: Swamp, at: Vec2) -> Int? {
  distances = swamp.school.fish.map(fish => (fish.seen_at() - at).length())
  distances.find_where(distance => distance < 8 and distances.all(other => distance <= other))
}

test "a press picks the last fish that's painted there, or else the nearest within 8 units" (
  seed: u8,
  moment: u8,
) {
  set_time_limit(120s)
  var swamp = Swamp(seed, 15), watch = Watch(), rng = random.new(moment)
  for _ in 0..Int(moment) * 2 { swamp.tick() }
  all = copy swamp.school.fish
  for index, fish in all {
    watch.choose(swamp.school.census().group_of(all[rng.below(all.size)].rhythm))
    set_followed(edit swamp, if rng.below(3) == 0 { some(rng.below(all.size)) } else { none })
    (across, down) = rng.float32_pair()
    at = fish.seen_at() + (vec2(across, down) - 0.5) * if index % 8 == 0 { 30 } else { 5 }
    opacities = all.map(one => opacity_at(FishArt(one), at))

    // A fin is 0.62 opaque, so any less is the blur of an edge, a hundredth of a unit wide.
    if at.y < 5.5 or opacities.any(opacity => 0 < opacity < 0.6) { continue }
    painted = painting_order(swamp, watch).last_where(one => opacities[one] > 0)
    press(edit swamp, 1, at, watch, :hidden)
    expect swamp.viewer.followed_index()
      == if painted is none { nearest_within_8(swamp, at) } else { painted }
  }
}

test "within half a unit of y = 5, a press changes from floating a leaf to picking a fish" (
  across: i8,
  height: u8,
  ticks: u8,
) {
  at = vec2(F32(across) / 4 - 25, F32(height % 64) / 8)
  var swamp = swamp_of([fish_at(vec2(at.x, 7))])
  set_ticks(edit swamp, Int(ticks) * 10)
  plain_press(edit swamp, 1, at)
  if at.y >= 5.5 {
    expect swamp.viewer.followed_index() == 0 and swamp.leaves.all.is_empty()
  }

  if at.y <= 4.5 {
    expect swamp.viewer.followed_index() is none and swamp.leaves.all.size == 1
  }
}

// The heron is at 9, so its handle is drawn down to 5.75 there, and takes a near miss down to 7.
test "under the water, the handle is in front of a fish, but a near miss of it isn't" {
  (fish_y, y, takes_heron) =
    each((5.6, 5.6, true), (6.5, 6.5, false), (12.0, 6.5, true), (12.0, 7.1, false))
  var swamp = swamp_of([fish_at(vec2(9, F32(fish_y) + 0.2))])
  press(edit swamp, 1, vec2(9, F32(y)), Watch(), :shown(3.25))
  expect swamp.viewer.is_holding(:heron) == takes_heron
    and (swamp.viewer.followed_index() == 0) != takes_heron
}
