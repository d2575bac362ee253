import ../../testing/swamps { before_a_catch, finish_strike, run_for, set_followed }
import ../viewer { Grip }

test "the fish that's swallowed is gone from the surface, and a newcomer is in the weeds" {
  var swamp = Swamp(1, 40)
  while swamp.heron.act != :swallowing { swamp.tick() }
  newcomer = swamp.school.fish[swamp.heron.prey.index]
  expect newcomer.at().y == 50 and newcomer.diver.lung.is_full()
  expect swamp.tally.alone.taken + swamp.tally.together.taken == 1

  // What dangles from the beak looks like the fish that it was, and the newcomer grows into view.
  expect swamp.heron.prey.build == newcomer.build() and newcomer.growth == 0
  index = swamp.heron.prey.index
  run_for(edit swamp, 5s)
  expect swamp.school.fish[index].growth == 1
}

type Rescue = nothing | leaf | drag

test "a leaf or a drag saves a fish even after the strike at it has begun" {
  rescue = each(Rescue.all)
  var swamp = before_a_catch()
  (index, x) = (swamp.heron.prey.index, swamp.heron.prey.at.x)
  match rescue {
    :nothing => {}
    :leaf => _ = swamp.float_leaf(x)
    :drag => swamp.heron.lead_to(if x < swamp.heron.x { 40 } else { -40 })
  }

  finish_strike(edit swamp)
  is_saved = rescue != :nothing
  expect swamp.heron.act == if is_saved { :recovering } else { :swallowing }

  // It wasn't diving that saved it.
  expect (swamp.school.fish[index].diver.course == :gulping) == is_saved
}

test "a catch ends the following of that fish, and of no other" {
  is_following_prey = each(true, false)
  var swamp = before_a_catch()
  prey = swamp.heron.prey.index
  followed = if is_following_prey { prey } else { (prey + 1) % swamp.school.fish.size }
  set_followed(edit swamp, followed)
  finish_strike(edit swamp)
  expect swamp.followed_fish()
    == if is_following_prey { none } else { some(swamp.school.fish[followed]) }
}

test "the heron's luck is fair, so about three strikes in four take a fish that's alone" {
  var alone = Swamp(1, 0.3), catches = 0
  (alone.half_width, alone.leaves) = (12, Leaves())
  expect alone.school.fish.size == 1
  while alone.heron.act != :striking { alone.tick() }
  for seed in 0..1000 {
    var swamp = Swamp { ..alone, rng: random.new(seed) }
    finish_strike(edit swamp)
    if swamp.heron.act == :swallowing { catches += 1 }
  }

  // That's three standard deviations to either side.
  expect 709 <= catches <= 791
}

fn hold_heron_at(edit swamp: Swamp, x: F32) {
  swamp.viewer.grips[1] = Grip { thing: :heron, offset: 0 }
  swamp.heron.lead_to(x)
}

test "under open wings nobody joins a rise, but those at their reserve still go" {
  var swamp = Swamp(1, 15)
  hold_heron_at(edit swamp, 0)
  run_for(edit swamp, 1s)
  for _ in 0..3600 {
    swamp.tick()
    expect not swamp.school.fish.any(
      fish => fish.at().x.abs() < 14 and fish.diver.course == :joining
    )
  }

  expect swamp.tally.alone.gulps + swamp.tally.together.gulps >= swamp.school.fish.size
}

// The heron is held here with its wings open, and is too busy to strike.
fn with_wings_open_at(x: F32) -> Swamp {
  var swamp = Swamp(1, 60)
  swamp.heron = Heron { x, goal: x, spread: 1, act: :swallowing, ticks_in_act: 1 }
  hold_heron_at(edit swamp, x)
  swamp
}

test "open wings frighten just the fish below them, for a second or two after they close" {
  x = F32(each(-30, 30))
  var swamp = with_wings_open_at(x)
  swamp.tick()
  below = swamp.school.fish.filter(fish => (fish.at().x - x).abs() < 15)
  aside = swamp.school.fish.filter(fish => (fish.at().x - x).abs() > 20)
  expect below.size > 50 and below.all(fish => fish.is_frightened())
  expect aside.size > 50 and not aside.any(fish => fish.is_frightened())

  frightened = swamp.school.fish.count(fish => fish.is_frightened())
  swamp.viewer.lift(1)
  swamp.heron.spread = 0
  for _ in 0..59 { swamp.tick() }
  expect swamp.school.fish.count(fish => fish.is_frightened()) == frightened
  for _ in 59..120 { swamp.tick() }
  expect not swamp.school.fish.any(fish => fish.is_frightened())
}

test "the water under open wings empties of resting fish" {
  x = F32(each(-30, 30))
  var swamp = with_wings_open_at(x)
  at_first = resting_near(swamp, x)
  run_for(edit swamp, 10s)
  expect resting_near(swamp, x) * 3 < at_first
}

fn resting_near(swamp: Swamp, x: F32) -> Size {
  swamp.school.fish.count(fish => fish.diver.course == :waiting and (fish.at().x - x).abs() < 12)
}

test "a strike frightens the fish that it misses" {
  var swamp = before_a_catch()
  _ = swamp.float_leaf(swamp.heron.prey.at.x)
  expect not swamp.school.fish[swamp.heron.prey.index].is_frightened()
  finish_strike(edit swamp)
  expect swamp.school.fish[swamp.heron.prey.index].is_frightened()
}

test "left to itself, the heron makes for the side where a fish has come up" {
  side = F32(each(-1, 1))
  var swamp = Swamp(1, 80)
  while swamp.school.fish.all(fish => fish.diver.course != :gulping) {
    (swamp.heron.x, swamp.heron.goal) = (side * 70, side * 70)
    swamp.tick()
  }

  gulping = swamp.school.fish.filter(fish => fish.diver.course == :gulping)
  expect gulping.any(fish => (fish.at().x - swamp.heron.goal).abs() < 15)
}

test "the heron stays where it's put for a while, and then stalks again" {
  var swamp = Swamp(1, 40)
  swamp.heron.lead_to(-500)
  run_for(edit swamp, 24s)
  expect (swamp.heron.x + 32).abs() < 0.01
  run_for(edit swamp, 20s)
  expect swamp.heron.x > -30
}

test "the heron goes hungry when leaves cover all that it can reach" {
  has_leaves = each(true, false)
  var swamp = Swamp(1, 30)
  swamp.warmth = 36
  if has_leaves {
    for x in [-12, 0, 12] { _ = swamp.float_leaf(F32(x)) }
  }

  for _ in 0..7 {
    swamp.heron.lead_to(0)
    run_for(edit swamp, 20s)
  }

  expect (swamp.tally.alone.taken + swamp.tally.together.taken == 0) == has_leaves
}

test "a leaf that covers a third of the water gets most of the gulps" {
  var swamp = Swamp(1, 25), sheltered = 0, gulping = 0
  for _ in 0..3600 {
    swamp.tick()
    for fish in swamp.school.fish.filter(fish => fish.diver.course == :gulping) {
      gulping += 1
      if swamp.peril().shelters(fish.diver.place.x) { sheltered += 1 }
    }
  }

  expect sheltered * 10 > gulping * 7
}

test "each strike is aimed where its fish is drawn" {
  var swamp = Swamp(1, 20), strikes = 0
  swamp.leaves = Leaves()
  while strikes < 10 {
    swamp.tick()
    if swamp.heron.act == :striking and swamp.heron.ticks_in_act == 0 {
      expect swamp.heron.prey.at == swamp.school.fish[swamp.heron.prey.index].seen_at()
      strikes += 1
    }
  }
}
