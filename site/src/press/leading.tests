// Leading a fish, in swamps that are built by hand. The first fish is the one that's led, unless a
// test says otherwise.
import shading { Vec2, vec2 }
import ../life/fish { Fish }
import ../life/swamp { Swamp, set_fish }
import ../testing/swamps { finish_strike, fish_at, plain_press, run_for, set_followed, swamp_of }
import ./hand { drag, release }

fn first(swamp: Swamp) -> Fish { swamp.school.fish[0] }

fn is_at(swamp: Swamp, pointer: Vec2) -> Bool { (first(swamp).seen_at() - pointer).length() < 1 }

// Finger 1 presses the first fish, tugs it, and comes to rest at `to`.
fn lead_to(edit swamp: Swamp, to: Vec2) {
  start = first(swamp).seen_at()
  plain_press(edit swamp, 1, start)
  drag(edit swamp, 1, start + vec2(4, 0))
  drag(edit swamp, 1, to)
}

test "a led fish swims to the pointer about as fast as a fish rises, and waits there" {
  var swamp = swamp_of([fish_at(vec2(-40, 35), capacity: 30_000)])
  pointer = first(swamp).seen_at() + vec2(30, 0)
  lead_to(edit swamp, pointer)
  var speeds = List<F32>()
  for tick in 1..=300 {
    before = first(swamp).at()
    swamp.tick()
    speeds.push((first(swamp).at() - before).length() * 60)
    if tick >= 150 { expect is_at(swamp, pointer) }
  }

  // Fish rise at 17 to 29 units a second.
  expect speeds.any(speed => speed > 20) and speeds.all(speed => speed < 25)
  expect first(swamp).diver.lung.air == 25_500
}

test "it's the fish that was pressed which swims to the pointer, though it isn't the first" {
  var swamp = swamp_of([-40, 0, 30].map(x => fish_at(vec2(F32(x), 30))))
  pointer = vec2(50, 15)
  plain_press(edit swamp, 1, swamp.school.fish[2].seen_at())
  drag(edit swamp, 1, pointer)
  run_for(edit swamp, 5s)
  expect swamp.school.fish.map(fish => (fish.seen_at() - pointer).length() < 1)
    == [false, false, true]
  expect swamp.school.fish[2].diver.lung.air == 42_500
}

// Thirty fish of the first one's rhythm are about to bolt from just below it.
fn start_a_rise(edit swamp: Swamp) {
  at = first(swamp).at()
  company =
    List.filled_by(30, k => fish_at(at + vec2(F32(k % 6) - 2.5, F32(k / 6) + 6), air: 5_001))
  set_fish(edit swamp, [first(swamp)] + company)
}

test "a led fish lets its company go up without it, and joins the next rise once it's let go" {
  var swamp = swamp_of([fish_at(vec2(-40, 35), air: 20_000)])
  pointer = first(swamp).seen_at()
  lead_to(edit swamp, pointer)
  start_a_rise(edit swamp)
  for _ in 0..300 {
    swamp.tick()
    expect is_at(swamp, pointer) and first(swamp).diver.course == :waiting
  }

  expect first(swamp).diver.lung.air == 15_500 and swamp.tally.together.gulps >= 25
  release(edit swamp, 1)
  expect swamp.viewer.lead() is none and swamp.viewer.followed_index() == 0
  start_a_rise(edit swamp)
  run_for(edit swamp, 1s)
  expect first(swamp).diver.course == :joining
}

test "a fish that has joined a rise can be led back out of it" {
  var swamp = swamp_of([fish_at(vec2(-40, 35), air: 15_000)])
  start_a_rise(edit swamp)
  while first(swamp).at().y > 25 { swamp.tick() }
  expect first(swamp).diver.course == :joining

  // The rise has caught up with it, and following it brings it to the front.
  set_followed(edit swamp, 0)
  lead_to(edit swamp, vec2(-20, 40))
  run_for(edit swamp, 4s)
  expect is_at(swamp, vec2(-20, 40)) and first(swamp).diver.lung.air < 15_000 - 240 * 15
}

test "a fish that's held down goes up at its reserve, fills its lung, and comes back" {
  var swamp = swamp_of([fish_at(vec2(-40, 45), air: 6_500)])
  swamp.heron.lead_to(50)
  lead_to(edit swamp, vec2(-40, 45))

  // At 15 a tick, it's down to its reserve in the hundredth.
  for _ in 0..99 { swamp.tick() }
  expect first(swamp).diver.course == :waiting
  swamp.tick()
  expect first(swamp).diver.course == :bolting

  drag(edit swamp, 1, vec2(-30, 45))
  while first(swamp).diver.course == :bolting { swamp.tick() }
  expect (first(swamp).at() - vec2(-30, 0)).length() < 1 and swamp.tally.alone.gulps == 1
  while first(swamp).diver.course == :gulping { swamp.tick() }
  expect first(swamp).diver.lung.is_full()
  run_for(edit swamp, 4s)
  expect is_at(swamp, vec2(-30, 45))
}

test "a led fish waits at the nearest place in the water, and gets no air there" {
  (pointer, place) = each(
    (vec2(12, -30), vec2(12, 7)),
    (vec2(12, 2), vec2(12, 7)),
    (vec2(900, 20), vec2(58, 20)),
    (vec2(-900, -900), vec2(-58, 7)),
    (vec2(20, 70), vec2(20, 50)),
  )
  var swamp = swamp_of([fish_at(vec2(0, 35), air: 20_000)])
  lead_to(edit swamp, pointer)
  run_for(edit swamp, 6s)
  expect is_at(swamp, place) and first(swamp).velocity.length() < 0.1
  expect first(swamp).diver.lung.air == 20_000 - 360 * 15
}

test "open wings frighten the fish beside a led one, which stays calm until it's let go" {
  var swamp = swamp_of([fish_at(vec2(9, 30)), fish_at(vec2(9, 35))])
  lead_to(edit swamp, vec2(9, 25))
  plain_press(edit swamp, 2, vec2(9, -16))
  run_for(edit swamp, 2s)
  expect is_at(swamp, vec2(9, 25))
  expect swamp.school.fish.map(fish => fish.is_frightened()) == [false, true]
  release(edit swamp, 1)
  swamp.tick()
  expect first(swamp).is_frightened()
}

test "a strike frightens a led fish that's gulping, which cuts its gulp short and comes back" {
  var swamp = swamp_of([fish_at(vec2(9, 10), air: 5_001)])
  lead_to(edit swamp, vec2(9, 30))
  while swamp.heron.act != :striking { swamp.tick() }
  _ = swamp.float_leaf(first(swamp).at().x)
  finish_strike(edit swamp)
  expect first(swamp).is_frightened()
  while first(swamp).diver.course == :gulping { swamp.tick() }
  expect not first(swamp).diver.lung.is_full()
  run_for(edit swamp, 3s)
  expect is_at(swamp, vec2(9, 30))
}

test "a led fish can be caught as it gulps, and its newcomer isn't led" {
  var swamp = swamp_of([fish_at(vec2(9, 10), air: 5_001)])
  lead_to(edit swamp, vec2(9, 30))
  run_for(edit swamp, 2s)
  expect swamp.tally.alone.taken == 1
  drag(edit swamp, 1, vec2(-20, 30))
  expect swamp.viewer.lead() is none and swamp.viewer.followed_index() is none
}

test "a fish is led from when its finger has moved three units, even if that moves back" {
  var swamp = swamp_of([fish_at(vec2(0, 30))])
  plain_press(edit swamp, 1, vec2(5, 30))
  drag(edit swamp, 2, vec2(40, 30))
  for to in [vec2(7.9, 30), vec2(2.1, 30), vec2(7, 32)] { drag(edit swamp, 1, to) }
  expect swamp.viewer.lead() is none
  for to in [vec2(5, 33), vec2(5, 30)] {
    drag(edit swamp, 1, to)
    expect swamp.viewer.lead()?.pointer == to
  }
}

test "until a fish is led, every fish does just what it does untouched" {
  var touched = Swamp(1, 40), untouched = Swamp(1, 40)
  at = first(touched).seen_at()
  plain_press(edit touched, 1, at)
  drag(edit touched, 1, at + vec2(2, 0))
  for tick in 1..=600 {
    if tick == 300 { release(edit touched, 1) }
    touched.tick()
    untouched.tick()
    expect touched.school.fish == untouched.school.fish and touched.viewer.followed_index() == 0
  }
}

test "a drag up into the trees takes no heron, floats no leaf, and moves no fish by itself" {
  var swamp = Swamp(1, 80)
  before = copy swamp
  lead_to(edit swamp, vec2(12, -1))
  for to in [vec2(12, -16), vec2(30, -20)] { drag(edit swamp, 1, to) }
  expect swamp.viewer.lead()?.fish == 0 and swamp.school.fish == before.school.fish
  expect swamp.viewer.grips.size == 0
  expect swamp.heron == before.heron and swamp.leaves == before.leaves
}

test "until a fish is led, only the latest press under the water can lead one" {
  var swamp = swamp_of([fish_at(vec2(0, 30)), fish_at(vec2(30, 30))])
  plain_press(edit swamp, 1, vec2(0, 30))
  plain_press(edit swamp, 2, vec2(30, 30))
  drag(edit swamp, 1, vec2(10, 30))
  expect swamp.viewer.lead() is none and swamp.viewer.followed_index() == 1
  release(edit swamp, 1)
  drag(edit swamp, 2, vec2(20, 30))
  expect swamp.viewer.lead()?.fish == 1
}
