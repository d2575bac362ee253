// Where a fish would like to swim. None of this can break a rule, since it only makes wishes.
import shading { Vec2, abs, clamp, mix, noise, sign, sin, smoothstep, vec2 }
import ./fish { Fish }
import ./rhythm { Rhythm }
import ./units { to_place, to_point }

const cruising_speed = 3.2
const rising_speed = 24
const falling_speed = 17
const elbow_room = 3.7
const stranger_room = 20
const column_reach = 22
const shelter_reach = 27

// A led fish waits no higher than this, which is just under the waterline.
const highest_wait = 7

// What one fish can tell of another.
pub data Neighbor { at: Vec2, velocity: Vec2, rhythm: Rhythm, is_waiting: Bool }

pub fn Neighbor.new(fish: Fish) -> Neighbor {
  is_waiting = fish.diver.course == :waiting
  Neighbor { at: fish.at(), velocity: fish.velocity, rhythm: fish.rhythm, is_waiting }
}

// The viewer is leading the fish at this index. The pointer may be anywhere, even off the window.
pub data Lead { fish: Int, pointer: Vec2 }

// The banks are at -half_width and half_width, and `shelters` has the middle of each leaf.
pub data Surroundings {
  half_width: F32,
  seconds: F32,
  heron_x: F32 = 0,
  shelters: List<F32> = [],
  lead: Lead? = none,
}

// A weighted mean, which fades to zero when there's next to nothing in it.
type Mean { sum: Vec2 = Vec2.zero(), weight: F32 = 0.001 }

fn Mean.add(edit self, value: Vec2, weight: F32) {
  @sum += value * weight
  @weight += weight
}

fn Mean.value(self) -> Vec2 { @sum / @weight }

// All that a fish makes of its neighbors.
type Impression {
  jostle: Vec2 = Vec2.zero(),
  from_strangers: Vec2 = Vec2.zero(),
  to_kin: Mean = Mean {},
  kin_velocity: Mean = Mean {},
  to_column: Mean = Mean {},
}

// A fish is drawn to its own company, and a little to any other that it could keep time with.
fn kinship(fish: Fish, other: Neighbor) -> F32 {
  if other.rhythm == fish.rhythm { return 1 }
  if rhythm.suits(other.rhythm, fish.diver.lung.capacity) { 0.1 } else { 0 }
}

fn look_around(fish: Fish, neighbors: [Neighbor]) -> Impression {
  at = fish.at()
  var seen = Impression {}
  for other in neighbors {
    offset = other.at - at
    distance = offset.length()
    if distance > 0 { seen.notice(other, offset, distance, kinship(fish, other)) }
  }

  seen
}

fn Impression.notice(edit self, other: Neighbor, offset: Vec2, distance: F32, kin: F32) {
  pull = kin / (1 + distance * 0.1)
  if other.is_waiting { @to_kin.add(offset, pull) }
  if not other.is_waiting and distance < column_reach { @to_column.add(offset, 0.2 + kin) }
  if distance > stranger_room { return }

  if distance < elbow_room { @jostle -= offset * ((1 - distance / elbow_room) / distance) }
  if other.is_waiting {
    @kin_velocity.add(other.velocity, kin)
    if kin == 0 {
      @from_strangers -= offset * ((1 - distance / stranger_room) / distance)
    }
  }
}

// The velocity that this fish wants.
pub fn urge(fish: Fish, neighbors: [Neighbor], around: Surroundings) -> Vec2 {
  seen = look_around(fish, neighbors)
  off_bank = vec2(-sign(fish.at().x) * max(abs(fish.at().x) - around.half_width + 12, 0) * 0.8, 0)
  match fish.diver.course {
    :waiting => shoal(fish, seen, around).mix(fall_back(fish, seen), exposure(fish)) + off_bank
    :joining | :bolting => surge(fish, seen) + (to_shelter(fish, around) else off_bank)
    :gulping => paddle(seen.jostle.x * 3)
  }
}

// The velocity that a led fish wants. While it has to breathe, it only keeps abreast of the
// pointer.
pub fn led_urge(fish: Fish, pointer: Vec2, half_width: F32) -> Vec2 {
  pull = (waiting_place(fish, pointer, half_width) - fish.at()) * 2
  match fish.diver.course {
    :waiting | :joining => at_most(pull, rising_speed)
    :bolting => at_most(vec2(pull.x, -rising_speed), rising_speed)
    :gulping => paddle(pull.x)
  }
}

// Where a fish has to be to be seen as near to the pointer as the water and the banks allow.
fn waiting_place(fish: Fish, pointer: Vec2, half_width: F32) -> Vec2 {
  seen = vec2(clamp(pointer.x, 2 - half_width, half_width - 2), max(pointer.y, highest_wait))
  to_point(to_place(seen - (fish.seen_at() - fish.at())))
}

// A gulping fish can only edge along the surface.
fn paddle(across: F32) -> Vec2 { vec2(clamp(across, -5, 5), -9) }

// This is 1 near the surface, where no fish cares to stay, and 0 in the safety of deep water.
fn exposure(fish: Fish) -> F32 { smoothstep(home_depth(fish) - 5, 10, fish.at().y) }

// The fish that go up least often can afford to rest deepest.
fn home_depth(fish: Fish) -> F32 { mix(27, 39, smoothstep(10_000, 40_000, F32(fish.rhythm))) }

fn shoal(fish: Fish, seen: Impression, around: Surroundings) -> Vec2 {
  way = clamp(seen.kin_velocity.value().x * 0.8 + fish.facing * 0.4, -1, 1)
  whim = vec2(noise(vec2(fish.quirk * 900, around.seconds * 0.4)) - 0.5, 0) * 2
  swell = sin(fish.at().x * 0.09 + around.seconds * 0.35) * 4
  cruise = vec2(way * cruising_speed, (home_depth(fish) + swell - fish.at().y) * 0.3)
  shyness = seen.from_strangers * (5 / (2 + seen.from_strangers.length()))
  flight = if fish.is_frightened() {
    vec2(sign(fish.at().x - around.heron_x) * 8, 2.5)
  } else {
    Vec2.zero()
  }

  cruise + flight + whim + at_most(seen.to_kin.value() * 0.4, 7) + shyness + seen.jostle * 4
}

// Rising fish close ranks, and weave around each other like the strands of a rope.
fn surge(fish: Fish, seen: Impression) -> Vec2 {
  weave = sin(fish.at().y * 0.22 + fish.quirk * 40) * 4
  closing = clamp(seen.to_column.value().x * 2, -14, 14)
  vec2(closing + weave, -rising_speed * mix(0.7, 1.2, fish.quirk)) + at_most(seen.jostle * 5, 10)
}

// A rising fish slants toward the nearest leaf, if there's one that it can get to.
fn to_shelter(fish: Fish, around: Surroundings) -> Vec2? {
  offset = try around.shelters.map(x => x - fish.at().x).min_by(x => abs(x))
  if abs(offset) > shelter_reach { return none }
  vec2(clamp(offset * 2, -22, 22), 0)
}

// Fish that have breathed spill outward, as a fountain does, and leave the column its room.
fn fall_back(fish: Fish, seen: Impression) -> Vec2 {
  outward = clamp(fish.facing - seen.to_column.value().x, -1, 1)
  spread = mix(6, 14, fish.quirk) * smoothstep(20, 0, fish.at().y)
  vec2(outward * spread, falling_speed) + at_most(seen.jostle * 4, 8)
}

fn at_most(vector: Vec2, length: F32) -> Vec2 { vector * (length / max(vector.length(), length)) }
