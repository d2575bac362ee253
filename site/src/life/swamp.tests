import ../draw/heron_pose { Pose, beak_length }
import ../testing/swamps { run_for, set_followed }
import ./viewer { Grip }

// Only this file may write a swamp's read-only fields. The other helpers are in
// testing/swamps.tests.
pub fn set_fish(edit swamp: Swamp, all: List<Fish>) { swamp.school = school.school_of(all) }

pub fn set_ticks(edit swamp: Swamp, ticks: Int) { swamp.ticks = ticks }

// Puts a gulp in the last minute for each of these rhythms.
pub fn note_gulps(edit swamp: Swamp, rhythms: [Int]) {
  for rhythm in rhythms { swamp.minute.note(rhythm, :gulp(false)) }
}

// Whether fewer than three others are rising or gulping within 13,000 grains of this fish.
fn seems_alone(fish: [Fish], index: Int) -> Bool {
  here = fish[index].diver.place
  var others = 0
  for k, other in fish {
    (across, down) = (other.diver.place.x - here.x, other.diver.place.depth - here.depth)
    is_near = across * across + down * down <= 169_000_000
    if k != index and is_near and other.diver.course != :waiting { others += 1 }
  }

  others < 3
}

// The last line makes sure that the two were compared through at least three catches of each kind.
// This seed happens to give that many, so if a change to how fish live fails just that line, try
// another seed.
test "the tally is what someone who watched every fish would have counted" {
  set_time_limit(120s)
  var swamp = Swamp(1, 40), counted = Tally {}
  swamp.warmth = 36
  var came_up_alone = swamp.school.fish.map(_ => false)
  for _ in 0..120 * 60 {
    before = copy swamp.school.fish
    swamp.tick()
    for index, fish in swamp.school.fish {
      was_gulping = before[index].diver.course == :gulping
      if fish.diver.course == :gulping and not was_gulping {
        came_up_alone[index] = seems_alone(swamp.school.fish, index)
        if came_up_alone[index] { counted.alone.gulps += 1 } else { counted.together.gulps += 1 }
      }

      // Only a newcomer can be on the bed a tick after there was a gulp in its place.
      if was_gulping and fish.at().y == 50 {
        if came_up_alone[index] { counted.alone.taken += 1 } else { counted.together.taken += 1 }
      }
    }

    expect swamp.tally == counted
  }

  expect counted.alone.taken >= 3 and counted.together.taken >= 3
}

// The scenery's clock starts again after two hours, and the minute mustn't.
test "the minute is what someone who watched every fish would have noted" {
  set_time_limit(120s)
  start = each(0, 7_170)
  var swamp = Swamp(1, 40), noted = List<minute.Event>()
  (swamp.warmth, swamp.ticks) = (36, start * 60)
  for _ in 0..start { swamp.minute.begin_next_second() }
  for tick in start * 60 + 1..=(start + 150) * 60 {
    (before, second) = (copy swamp.school.fish, tick / 60)
    swamp.tick()
    for index, fish in swamp.school.fish {
      if fish.diver.course == :gulping and before[index].diver.course != :gulping {
        is_alone = seems_alone(swamp.school.fish, index)
        noted.push(minute.Event { second, rhythm: fish.rhythm, what: :gulp(is_alone) })
      }
    }

    for index, fish in swamp.school.fish {
      if before[index].diver.course == :gulping and fish.at().y == 50 {
        noted.push(minute.Event { second, rhythm: before[index].rhythm, what: :caught })
      }
    }

    expect swamp.minute.events == noted.filter(event => event.second > second - 60)
  }

  expect noted.size > swamp.minute.events.size
  expect noted.any(event => event.what == :caught) and noted.any(event => event.what == :gulp(true))
}

test "each gulp starts a ring where the fish is, and only rising fish let out bubbles" {
  var swamp = Swamp(1, 20), gulps = 0, bubbles = 0
  for _ in 0..1200 {
    before = copy swamp.school.fish
    swamp.specks.clear()
    swamp.tick()
    for index, fish in swamp.school.fish {
      if fish.diver.course != :gulping or before[index].diver.course == :gulping { continue }
      expect swamp.rings.any(ring => ring.at == fish.seen_at() and ring.age < 0.01)
      gulps += 1
    }

    for bubble in swamp.specks.filter(speck => speck.is_bubble) {
      expect swamp.school.fish.any(
        fish => fish.diver.is_rising() and (fish.seen_at() - bubble.at).length() < 0.1
      )
      bubbles += 1
    }
  }

  expect gulps > 50 and bubbles > 50
}

test "rings, bubbles and spray all die away, so they can't pile up" {
  var swamp = Swamp(1, 20)
  run_for(edit swamp, 10s)
  expect not swamp.rings.is_empty() and not swamp.specks.is_empty()
  (swamp.school, swamp.heron) = (School(1, 0, 20), Heron { x: 0, goal: 0 })
  run_for(edit swamp, 11s)
  expect swamp.rings.is_empty() and swamp.specks.is_empty()
}

test "the fish that's swallowed is gone from the surface, and a newcomer is in the weeds" {
  var swamp = Swamp(1, 40)
  while swamp.heron.act != :swallowing { swamp.tick() }
  newcomer = swamp.school.fish[swamp.heron.prey.index]
  expect newcomer.at().y == 50 and newcomer.diver.lung.is_full()
  expect swamp.tally.alone.taken + swamp.tally.together.taken == 1

  // What dangles from the beak looks like the fish that it was, and the newcomer grows into view.
  expect swamp.heron.prey.build == newcomer.build() and newcomer.growth == 0
  index = swamp.heron.prey.index
  run_for(edit swamp, 5s)
  expect swamp.school.fish[index].growth == 1
}

// A swamp whose heron has just begun a strike that will catch its fish, some way off to one side.
fn before_a_catch() -> Swamp {
  var swamp = Swamp(1, 40), at_start = copy swamp
  loop {
    swamp.tick()
    if swamp.heron.act == :striking and swamp.heron.ticks_in_act == 0 { at_start = copy swamp }
    is_aside = (at_start.heron.prey.at.x - at_start.heron.x).abs() > 8
    if swamp.heron.act == :swallowing and is_aside { return at_start }
  }
}

fn finish_strike(edit swamp: Swamp) {
  while swamp.heron.act == :striking { swamp.tick() }
}

type Rescue = nothing | leaf | drag

test "a leaf or a drag saves a fish even after the strike at it has begun" {
  rescue = each(Rescue.all)
  var swamp = before_a_catch()
  (index, x) = (swamp.heron.prey.index, swamp.heron.prey.at.x)
  match rescue {
    :nothing => {}
    :leaf => _ = swamp.float_leaf(x)
    :drag => swamp.heron.lead_to(if x < swamp.heron.x { 40 } else { -40 })
  }

  finish_strike(edit swamp)
  is_saved = rescue != :nothing
  expect swamp.heron.act == if is_saved { :recovering } else { :swallowing }

  // It wasn't diving that saved it.
  expect (swamp.school.fish[index].diver.course == :gulping) == is_saved
}

test "a catch ends the following of that fish, and of no other" {
  is_following_prey = each(true, false)
  var swamp = before_a_catch()
  prey = swamp.heron.prey.index
  followed = if is_following_prey { prey } else { (prey + 1) % swamp.school.fish.size }
  set_followed(edit swamp, followed)
  finish_strike(edit swamp)
  expect swamp.followed_fish()
    == if is_following_prey { none } else { some(swamp.school.fish[followed]) }
}

test "the heron's luck is fair, so about three strikes in four take a fish that's alone" {
  var alone = Swamp(1, 0.3), catches = 0
  (alone.half_width, alone.leaves) = (12, Leaves())
  expect alone.school.fish.size == 1
  while alone.heron.act != :striking { alone.tick() }
  for seed in 0..1000 {
    var swamp = Swamp { ..alone, rng: random.new(seed) }
    finish_strike(edit swamp)
    if swamp.heron.act == :swallowing { catches += 1 }
  }

  // That's three standard deviations to either side.
  expect 709 <= catches <= 791
}

test "each fish's use of air follows the water's temperature from the very next tick" {
  var swamp = Swamp(1, 10)
  for (warmth, cost) in [(27, 15), (36, 24), (20, 8)] {
    swamp.warmth = warmth
    before = swamp.school.fish.map(fish => fish.diver.lung.air - cost)
    swamp.tick()
    expect swamp.school.fish.map(fish => fish.diver.lung.air) == before
  }
}

fn hold_heron_at(edit swamp: Swamp, x: F32) {
  swamp.viewer.grips[1] = Grip { thing: :heron, offset: 0 }
  swamp.heron.lead_to(x)
}

test "under open wings nobody joins a rise, but those at their reserve still go" {
  var swamp = Swamp(1, 15)
  hold_heron_at(edit swamp, 0)
  run_for(edit swamp, 1s)
  for _ in 0..3600 {
    swamp.tick()
    expect not swamp.school.fish.any(
      fish => fish.at().x.abs() < 14 and fish.diver.course == :joining
    )
  }

  expect swamp.tally.alone.gulps + swamp.tally.together.gulps >= swamp.school.fish.size
}

// The heron is held here with its wings open, and is too busy to strike.
fn with_wings_open_at(x: F32) -> Swamp {
  var swamp = Swamp(1, 60)
  swamp.heron = Heron { x, goal: x, spread: 1, act: :swallowing, ticks_in_act: 1 }
  hold_heron_at(edit swamp, x)
  swamp
}

test "open wings frighten just the fish below them, for a second or two after they close" {
  x = F32(each(-30, 30))
  var swamp = with_wings_open_at(x)
  swamp.tick()
  below = swamp.school.fish.filter(fish => (fish.at().x - x).abs() < 15)
  aside = swamp.school.fish.filter(fish => (fish.at().x - x).abs() > 20)
  expect below.size > 50 and below.all(fish => fish.is_frightened())
  expect aside.size > 50 and not aside.any(fish => fish.is_frightened())

  frightened = swamp.school.fish.count(fish => fish.is_frightened())
  swamp.viewer.lift(1)
  swamp.heron.spread = 0
  for _ in 0..59 { swamp.tick() }
  expect swamp.school.fish.count(fish => fish.is_frightened()) == frightened
  for _ in 59..120 { swamp.tick() }
  expect not swamp.school.fish.any(fish => fish.is_frightened())
}

test "the water under open wings empties of resting fish" {
  x = F32(each(-30, 30))
  var swamp = with_wings_open_at(x)
  at_first = resting_near(swamp, x)
  run_for(edit swamp, 10s)
  expect resting_near(swamp, x) * 3 < at_first
}

fn resting_near(swamp: Swamp, x: F32) -> Size {
  swamp.school.fish.count(fish => fish.diver.course == :waiting and (fish.at().x - x).abs() < 12)
}

test "a strike frightens the fish that it misses" {
  var swamp = before_a_catch()
  _ = swamp.float_leaf(swamp.heron.prey.at.x)
  expect not swamp.school.fish[swamp.heron.prey.index].is_frightened()
  finish_strike(edit swamp)
  expect swamp.school.fish[swamp.heron.prey.index].is_frightened()
}

test "left to itself, the heron makes for the side where a fish has come up" {
  side = F32(each(-1, 1))
  var swamp = Swamp(1, 80)
  while swamp.school.fish.all(fish => fish.diver.course != :gulping) {
    (swamp.heron.x, swamp.heron.goal) = (side * 70, side * 70)
    swamp.tick()
  }

  gulping = swamp.school.fish.filter(fish => fish.diver.course == :gulping)
  expect gulping.any(fish => (fish.at().x - swamp.heron.goal).abs() < 15)
}

test "the heron stays where it's put for a while, and then stalks again" {
  var swamp = Swamp(1, 40)
  swamp.heron.lead_to(-500)
  run_for(edit swamp, 24s)
  expect (swamp.heron.x + 32).abs() < 0.01
  run_for(edit swamp, 20s)
  expect swamp.heron.x > -30
}

test "the heron goes hungry when leaves cover all that it can reach" {
  has_leaves = each(true, false)
  var swamp = Swamp(1, 30)
  swamp.warmth = 36
  if has_leaves {
    for x in [-12, 0, 12] { _ = swamp.float_leaf(F32(x)) }
  }

  for _ in 0..7 {
    swamp.heron.lead_to(0)
    run_for(edit swamp, 20s)
  }

  expect (swamp.tally.alone.taken + swamp.tally.together.taken == 0) == has_leaves
}

test "a leaf that covers a third of the water gets most of the gulps" {
  var swamp = Swamp(1, 25), sheltered = 0, gulping = 0
  for _ in 0..3600 {
    swamp.tick()
    for fish in swamp.school.fish.filter(fish => fish.diver.course == :gulping) {
      gulping += 1
      if swamp.peril().shelters(fish.diver.place.x) { sheltered += 1 }
    }
  }

  expect sheltered * 10 > gulping * 7
}

test "a gulp throws up spray, but not through a leaf" {
  has_leaves = each(true, false)
  var swamp = Swamp(1, 20)
  swamp.leaves = Leaves()
  if has_leaves {
    for x in [-13, 0, 13] { _ = swamp.float_leaf(F32(x)) }
  }

  while swamp.tally.together.gulps < 10 { swamp.tick() }
  expect swamp.specks.all(speck => speck.is_bubble) == has_leaves
}

test "a strike throws up spray, but not through a leaf that has covered the spot since it began" {
  has_leaf = each(true, false)
  var swamp = before_a_catch()
  aim = swamp.heron.prey.at
  if has_leaf { _ = swamp.float_leaf(aim.x) }
  finish_strike(edit swamp)

  // A drop flies less than half a unit in its first tick.
  spray = swamp.specks.count(speck => not speck.is_bubble and (speck.at - aim).length() < 0.5)
  expect if has_leaf { spray == 0 } else { spray >= 30 }
}

test "a heron that's dragged away in mid-strike doesn't splash beyond its reach" {
  var swamp = before_a_catch()
  swamp.heron.lead_to(if swamp.heron.prey.at.x < swamp.heron.x { 40 } else { -40 })
  finish_strike(edit swamp)
  splash = swamp.rings.last() else panic("there's no ring")
  expect (splash.at.x - swamp.heron.x).abs() < 15.001
}

test "wherever and whenever the heron is dragged, its splash and its fright are at its beak" {
  at_start = before_a_catch()
  for goal in -32..=32 by 4 {
    for delay in 0..12 {
      var swamp = copy at_start
      for _ in 0..delay { swamp.tick() }
      swamp.heron.lead_to(F32(goal))
      finish_strike(edit swamp)

      splash = swamp.rings.last() else panic("there's no ring")
      pose = Pose(swamp.heron, swamp.seconds())
      tip = pose.head() + pose.aim * beak_length

      // A heron that's in the middle of turning round is drawn narrow, so this is its full stretch.
      beak = pose.feet + tip * vec2(if splash.at.x < pose.feet.x { -1 } else { 1 }, 1)
      expect (beak - splash.at).length() < 0.01
      for index, fish in swamp.school.fish {
        distance = (fish.at() - beak).length()
        was_calm = not at_start.school.fish[index].is_frightened()
        is_under_wings = swamp.heron.spread > 0.5 and (fish.at().x - pose.feet.x).abs() < 24
        if distance < 4.9 { expect fish.is_frightened() }
        if distance > 8.1 and was_calm and not is_under_wings { expect not fish.is_frightened() }
      }
    }
  }
}

test "each strike is aimed where its fish is drawn" {
  var swamp = Swamp(1, 20), strikes = 0
  swamp.leaves = Leaves()
  while strikes < 10 {
    swamp.tick()
    if swamp.heron.act == :striking and swamp.heron.ticks_in_act == 0 {
      expect swamp.heron.prey.at == swamp.school.fish[swamp.heron.prey.index].seen_at()
      strikes += 1
    }
  }
}
