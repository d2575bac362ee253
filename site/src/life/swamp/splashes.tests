import ../../testing/swamps { before_a_catch, finish_strike, run_for }

test "each gulp starts a ring where the fish is, and only rising fish let out bubbles" {
  var swamp = Swamp(1, 20), gulps = 0, bubbles = 0
  for _ in 0..1200 {
    before = copy swamp.school.fish
    swamp.specks.clear()
    swamp.tick()
    for index, fish in swamp.school.fish {
      if fish.diver.course != :gulping or before[index].diver.course == :gulping { continue }
      expect swamp.rings.any(ring => ring.at == fish.seen_at() and ring.age < 0.01)
      gulps += 1
    }

    for bubble in swamp.specks.filter(speck => speck.is_bubble) {
      expect swamp.school.fish.any(
        fish => fish.diver.is_rising() and (fish.seen_at() - bubble.at).length() < 0.1
      )
      bubbles += 1
    }
  }

  expect gulps > 50 and bubbles > 50
}

test "rings, bubbles and spray all die away, so they can't pile up" {
  var swamp = Swamp(1, 20)
  run_for(edit swamp, 10s)
  expect not swamp.rings.is_empty() and not swamp.specks.is_empty()
  (swamp.school, swamp.heron) = (School(1, 0, 20), Heron { x: 0, goal: 0 })
  run_for(edit swamp, 11s)
  expect swamp.rings.is_empty() and swamp.specks.is_empty()
}

test "a gulp throws up spray, but not through a leaf" {
  has_leaves = each(true, false)
  var swamp = Swamp(1, 20)
  swamp.leaves = Leaves()
  if has_leaves {
    for x in [-13, 0, 13] { _ = swamp.float_leaf(F32(x)) }
  }

  while swamp.tally.together.gulps < 10 { swamp.tick() }
  expect swamp.specks.all(speck => speck.is_bubble) == has_leaves
}

test "a strike throws up spray, but not through a leaf that has covered the spot since it began" {
  has_leaf = each(true, false)
  var swamp = before_a_catch()
  aim = swamp.heron.prey.at
  if has_leaf { _ = swamp.float_leaf(aim.x) }
  finish_strike(edit swamp)

  // A drop flies less than half a unit in its first tick.
  spray = swamp.specks.count(speck => not speck.is_bubble and (speck.at - aim).length() < 0.5)
  expect if has_leaf { spray == 0 } else { spray >= 30 }
  expect swamp.rings.last()?.at == aim
}

test "a heron that's dragged away in mid-strike doesn't splash beyond its reach" {
  var swamp = before_a_catch()
  swamp.heron.lead_to(if swamp.heron.prey.at.x < swamp.heron.x { 40 } else { -40 })
  finish_strike(edit swamp)
  splash = swamp.rings.last() else panic("there's no ring")
  expect (splash.at.x - swamp.heron.x).abs() < 15.001
}
