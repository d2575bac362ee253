import shading { vec2 }
import ../rules/warmth { Warmth }

type Move =
  | press(x: i8, y: i8)
  | drag(x: i8)
  | release
  | warm(Warmth)
  | resize(extra: u8)
  | idle(ticks: u8)

test "whatever the viewer does, the heron and the leaves end up between the banks" (
  moves: List<Move>,
) {
  var swamp = Swamp(1, 3), held: Grip? = none
  swamp.half_width = 38
  for move in moves {
    match move {
      :press(x, y) => held = press(edit swamp, vec2(F32(x), F32(y)))
      :drag(x) => if held is some(grip) { drag(edit swamp, grip, vec2(F32(x) * 9, 0)) }
      :release => release(edit swamp)
      :warm(warmth) => swamp.warmth = warmth
      :resize(extra) => swamp.half_width = 38 + F32(extra) / 2
      :idle(ticks) => for _ in 0..ticks { swamp.tick() }
    }
  }

  for _ in 0..180 { swamp.tick() }
  expect abs(swamp.heron.x) <= swamp.half_width
  expect swamp.leaves.all.all(leaf => abs(leaf.x) < swamp.half_width)
  expect swamp.school.fish.all(fish => fish.velocity.is_finite())
}
