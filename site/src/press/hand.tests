import shading { abs, vec2 }
import ../draw/fish_art { is_hidden }
import ../rules/warmth { Warmth }
import ../testing/swamps { plain_press, run_for }

type Few = Finger where 1 <= it <= 3

type Move =
  | press(Few, x: i8, y: i8)
  | drag(Few, x: i8)
  | release(Few)
  | warm(Warmth)
  | resize(extra: u8)
  | idle(ticks: u8)

test "whatever the viewer does, the heron and the leaves end up between the banks" (
  moves: List<Move>,
) {
  var swamp = Swamp(1, 3)
  swamp.half_width = 38
  for move in moves {
    match move {
      :press(finger, x, y) => plain_press(edit swamp, finger, vec2(F32(x), F32(y)))
      :drag(finger, x) => drag(edit swamp, finger, vec2(F32(x) * 9, 0))
      :release(finger) => release(edit swamp, finger)
      :warm(warmth) => swamp.warmth = warmth
      :resize(extra) => swamp.half_width = 38 + F32(extra) * 0.875
      :idle(ticks) => for _ in 0..ticks { swamp.tick() }
    }
  }

  run_for(edit swamp, 3s)
  expect abs(swamp.heron.x) <= swamp.half_width
  expect swamp.leaves.all.all(leaf => abs(leaf.x) < swamp.half_width)
  expect swamp.school.fish.all(fish => fish.velocity.is_finite())
}

// Its heron is at 12, and it has one leaf, at -49.6.
fn wide_swamp() -> Swamp { Swamp(1, 80) }

test "a drag moves just the leaf that was taken, which doesn't jump to the pointer" {
  var swamp = wide_swamp()
  for x in [-20, 40] { plain_press(edit swamp, 1, vec2(F32(x), -1)) }
  run_for(edit swamp, 1s)
  first = swamp.leaves.all[0].x

  plain_press(edit swamp, 1, vec2(-17, 0))
  drag(edit swamp, 1, vec2(-7, 30))
  expect swamp.leaves.all.map(leaf => leaf.x) == [first, -10, 40]
  expect not swamp.viewer.is_holding(:heron)
}

test "the heron is held from a press on it until that finger lifts or presses again" {
  is_released = each(true, false)
  var swamp = wide_swamp()
  plain_press(edit swamp, 1, vec2(15, -16))
  drag(edit swamp, 1, vec2(-27, -16))
  run_for(edit swamp, 3s)
  expect swamp.viewer.is_holding(:heron) and abs(swamp.heron.x + 30) < 0.01
  expect swamp.leaves.all.size == 1

  if is_released { release(edit swamp, 1) } else { plain_press(edit swamp, 1, vec2(0, 30)) }
  expect not swamp.viewer.is_holding(:heron)
}

test "two fingers each drag their own thing, and a third can take neither" {
  var swamp = wide_swamp()
  plain_press(edit swamp, 1, vec2(12, -16))
  plain_press(edit swamp, 2, vec2(50, -1))
  for taken in [vec2(12, -16), vec2(50, -1)] {
    plain_press(edit swamp, 3, taken)
    drag(edit swamp, 3, vec2(0, 0))
    release(edit swamp, 3)
  }

  expect swamp.viewer.is_holding(:heron) and swamp.heron.goal == 12
  expect swamp.leaves.all[1..].map(leaf => leaf.x) == [50]

  drag(edit swamp, 1, vec2(-20, -16))
  drag(edit swamp, 2, vec2(30, -1))
  release(edit swamp, 2)
  expect swamp.viewer.is_holding(:heron) and swamp.heron.goal == -20
  expect swamp.leaves.all[1..].map(leaf => leaf.x) == [30]
}

test "a press under the water follows the touched fish unless it's hidden, or none in open water" {
  var swamp = wide_swamp()
  all = copy swamp.school.fish
  for index, fish in all {
    swamp.viewer.stop_following()
    plain_press(edit swamp, 1, fish.seen_at())
    expect (swamp.viewer.followed_index() == index) != is_hidden(fish, fish.seen_at(), all)
      and swamp.viewer.grips.size == 0
  }

  // The fish all begin more than ten units below this.
  plain_press(edit swamp, 1, vec2(0, 7.5))
  expect swamp.viewer.followed_index() is none
    and swamp.viewer.grips.size == 0
    and swamp.leaves.all.size == 1
}

test "the heron's handle is in front of a leaf, and takes a press only while it's there" {
  (has_handle, x, thing) =
    each((true, 15, Thing.heron), (true, 18, Thing.leaf(2)), (false, 15, Thing.leaf(2)))
  var swamp = wide_swamp()
  _ = swamp.float_leaf(12)
  for _ in 0..30 { swamp.leaves.tick(80) }
  press(edit swamp, 1, vec2(F32(x), 2), Watch(), if has_handle { :shown(2) } else { :hidden })
  expect swamp.viewer.grips.get(1)?.thing == thing and swamp.leaves.all.size == 2
  expect swamp.heron.goal == 12
}
