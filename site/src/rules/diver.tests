const here = Place { x: 0, depth: 30_000 }
const nearby = Place { x: 13_000, depth: 30_000 }
const out_of_sight = Place { x: 13_001, depth: 30_000 }
const bottom = Place { x: 0, depth: place.deepest }

// This lung is nearly due at 11,750.
fn course_with(air: Air, rises: [Place], is_frightened: Bool = false) -> Course {
  var diver = Diver(20_000, air, here)
  diver.tick(warmth.usual, here, rises, is_frightened)
  diver.course
}

test "a fish joins only a rise that it can see, and only when it's nearly due" {
  expect course_with(9_000, [out_of_sight, nearby]) == :joining
  expect course_with(9_000, [out_of_sight]) == :waiting
  expect course_with(9_000, []) == :waiting
  expect course_with(12_000, [nearby]) == :waiting
}

test "fright keeps a fish down, unless it's at its reserve" {
  expect course_with(9_000, [nearby], is_frightened: true) == :waiting
  expect course_with(5_001, [], is_frightened: true) == :bolting
}

test "a fish that has joined carries on alone, but turns back if it's frightened" {
  var diver = Diver(20_000, 9_000, here)
  diver.tick(warmth.usual, here, [nearby], false)
  diver.tick(warmth.usual, bottom, [], false)
  expect diver.course == :joining and diver.place == here
  diver.tick(warmth.usual, here, [], true)
  expect diver.course == :waiting
}

test "a fish that has joined gulps when it arrives, and no longer turns back at its reserve" {
  surface = Place { x: 0, depth: 0 }
  var early = Diver(20_000, 9_000, here), late = Diver(20_000, 5_030, here)
  early.tick(warmth.usual, here, [nearby], false)
  late.tick(warmth.usual, here, [nearby], false)
  expect early.course == :joining and late.course == :joining

  early.tick(warmth.usual, surface, [], false)
  late.tick(warmth.usual, bottom, [], true)
  expect early.course == :gulping
  expect late.course == :bolting and late.lung.air == 5_000
}

test "a terrified fish that clings to the bottom of the warmest water still gets its breath" {
  var diver = Diver(20_000, 5_001, bottom)
  for _ in 0..=200 { diver.tick(warmest, bottom, [], true) }
  expect diver.course == :gulping and diver.lung.air == 177
}

test "a calm fish fills its lung, and a frightened one leaves once it's no longer due" {
  (is_frightened, air_on_leaving) = each((false, 20_000), (true, 11_986))
  surface = Place { x: 0, depth: 0 }
  var diver = Diver(20_000, 5_001, surface)
  diver.tick(warmth.usual, surface, [], is_frightened)
  while diver.course == :gulping { diver.tick(warmth.usual, surface, [], is_frightened) }
  expect diver.lung.air == air_on_leaving
}

test "a led fish lets a rise go by, and gives up one that it had joined" {
  var diver = Diver(20_000, 9_000, here)
  for (is_led, course) in [
    (true, Course.waiting),
    (false, Course.joining),
    (true, Course.waiting),
  ] {
    diver.tick(warmth.usual, here, [nearby], false, is_led: is_led)
    expect diver.course == course
  }
}

test "a fish that's led to the bottom still goes up at its reserve, and fills its lung" {
  var diver = Diver(20_000, 5_001, bottom)
  for _ in 0..=200 { diver.tick(warmest, bottom, [], false, is_led: true) }
  expect diver.course == :gulping and diver.lung.air == 177
  while diver.course == :gulping { diver.tick(warmest, bottom, [], false, is_led: true) }
  expect diver.lung.air == 20_000
}
