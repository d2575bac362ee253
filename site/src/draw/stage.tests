import ../life/swamp { Swamp, set_fish }
import ../press/hand { drag }
import ../testing/swamps { fish_at, plain_press, run_for }

type Hundredths = Int where 20 <= it <= 500

test "in any window up to five times as wide as it's high, everything gets as near to its edges" (
  aspect: Hundredths,
  is_left: Bool,
) {
  camera = camera_for(F32(aspect) / 100)
  (edge, inward) = if is_left {
    (from_uv(camera, vec2(0, 0)).x, F32(1))
  } else {
    (from_uv(camera, vec2(1, 0)).x, F32(-1))
  }

  var swamp = Swamp(1, half_width(camera))
  set_fish(edit swamp, [fish_at(vec2(0, 30))])

  // The three fingers take a fish, the heron and a new leaf.
  for finger, at in [vec2(0, 30), vec2(swamp.heron.x, -16), vec2(edge, -1)] {
    plain_press(edit swamp, finger, at)
    drag(edit swamp, finger, vec2(edge, at.y))
  }

  run_for(edit swamp, 20s)
  reached = [swamp.school.fish[0].at().x, swamp.heron.x, swamp.leaves.all[1].x]
  expect reached.map(x => ((x - edge) * inward).round()) == [2, 8, 4]
}

test "left alone for five minutes, a very wide swamp has companies, and nine gulps in ten are in one" {
  set_time_limit(240s)
  var swamp = Swamp(1, half_width(camera_for(each(F32(1920) / 450, F32(5)))))
  run_for(edit swamp, 300s)
  expect 3 <= swamp.school.census().company_count() <= 9
  expect swamp.tally.together.gulps > 9 * swamp.tally.alone.gulps
}

// These are the swamps whose figures life/untouched.tests pins.
expect half_width(camera_for(F32(1280) / 720)) == 92.44444 and half_width(camera_for(3)) == 156
