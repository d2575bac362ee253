import ../testing/swamps { before_a_catch, finish_strike }

test "wherever and whenever the heron is dragged, its splash and its fright are at its beak" {
  at_start = before_a_catch()
  for goal in -32..=32 by 4 {
    for delay in 0..12 {
      var swamp = copy at_start
      for _ in 0..delay { swamp.tick() }
      swamp.heron.lead_to(F32(goal))
      finish_strike(edit swamp)

      splash = swamp.rings.last() else panic("there's no ring")
      pose = Pose(swamp.heron, swamp.seconds())
      tip = pose.head() + pose.aim * beak_length

      // A heron that's in the middle of turning round is drawn narrow, so this is its full stretch.
      beak = pose.feet + tip * vec2(if splash.at.x < pose.feet.x { -1 } else { 1 }, 1)
      expect (beak - splash.at).length() < 0.01
      for index, fish in swamp.school.fish {
        distance = (fish.at() - beak).length()
        was_calm = not at_start.school.fish[index].is_frightened()
        is_under_wings = swamp.heron.spread > 0.5 and (fish.at().x - pose.feet.x).abs() < 24
        if distance < 4.9 { expect fish.is_frightened() }
        if distance > 8.1 and was_calm and not is_under_wings { expect not fish.is_frightened() }
      }
    }
  }
}
