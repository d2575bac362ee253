// All of the fish, and how they watch each other.
import random { Rng }
import shading { Vec2, mix, vec2 }
import ../rules/diver { Diver }
import ../rules/lung { largest, reserve }
import ../rules/place { Place }
import ../rules/warmth { Warmth }
import ./fish { Fish, capacity_for }
import ./steering { Neighbor, Surroundings }
import ./tally
import ./units { to_place }
import ./rhythm { Census, Group, Rhythm }

// Each fish changes its mind only once in this many ticks, which shares out the work of steering.
const steering_turns = 8

// A fish glances up about once in this many ticks, so a rise takes a moment to spread.
const glance_ticks = 20

pub type School { pub readonly fish: List<Fish>, rng: Rng, turn: Int = 0 }

// The fish begin as strangers, scattered at random and each at its own point in its breath.
pub fn School.new(seed: Int, count: Size, half_width: F32) -> School {
  var rng = random.new(seed), all = List<Fish>()
  for _ in 0..count {
    (build, fullness) = rng.float32_pair()
    (across, down) = rng.float32_pair()
    capacity = capacity_for(build)
    air = mix(F32(reserve), F32(capacity), fullness).to_int_clamped(0, largest)
    at = vec2(mix(-0.9, 0.9, across) * half_width, mix(20, 46, down))
    all.push(Fish(Diver(capacity, air, to_place(at)), F32(rng.float())))
  }

  School { fish: all, rng }
}

// Where the fish that are on their way up really are.
spec fn School.real_rises(self) -> [Place] {
  @fish.filter(fish => fish.diver.course is :joining | :bolting).map(fish => fish.diver.place)
}

// Whether `now` is what a single `Diver.tick` makes of one of these fish, when it's given its own
// fright, and is told of the real rises or of none. `led` is the index of the fish that's led.
pub spec fn School.ticks_to(self, index: Int, warmth: Warmth, led: Int?, now: Diver) -> Bool {
  was = @fish.get(index) else return false
  now.is_tick_after(was.diver, warmth, @real_rises(), was.fright_ticks > 0, led == index)
    or now.is_tick_after(was.diver, warmth, [], was.fright_ticks > 0, led == index)
}

// Whether each fish is in the same place, on the same course and with the same air as it was.
pub spec fn School.has_divers_of(self, was: School) -> Bool {
  @fish.size == was.fish.size and every index, fish in @fish { fish.diver == was.fish[index].diver }
}

// How many other fish are rising or gulping within sight of this one.
pub spec fn School.companion_count(self, index: Int) -> Int {
  one = @fish.get(index) else return 0
  range_list(0, @fish.size).count(
    k => k != index
      and @fish[k].diver.course != :waiting
      and one.diver.place.can_see(@fish[k].diver.place)
  )
}

// Returns the indexes of the fish that have just broken the surface.
pub fn School.tick(edit self, warmth: Warmth, around: Surroundings) -> List<Int> {
  claim @fish.size == old @fish.size
  claim every index, fish in @fish {
    (old self).ticks_to(index, warmth, around.lead?.fish, fish.diver)
  }

  rises =
    @fish.filter_map(fish => if fish.diver.is_rising() { some(fish.diver.place) } else { none })
  @steer(around)
  led = around.lead?.fish
  var surfaced = List<Int>()
  spec steered = self
  prove rises == (old self).real_rises()
  for index in 0..@fish.size {
    invariant @fish.size == steered.fish.size
    invariant every done in 0..index { (old self).ticks_to(done, warmth, led, @fish[done].diver) }
    invariant every left in index..@fish.size { identical(@fish[left], steered.fish[left]) }

    is_tempted = @rng.below(glance_ticks) == 0 and @fish[index].is_tempted_by(rises)
    if @fish[index].tick(warmth, if is_tempted { rises[..] } else { rises[..0] }, led == index) {
      surfaced.push(index)
    }
  }

  spec swum = self
  for index in surfaced {
    invariant @has_divers_of(swum)

    @meet_companions(index)
  }

  surfaced
}

fn School.steer(edit self, around: Surroundings) {
  claim @has_divers_of(old self)
  claim every index, fish in @fish { fish.fright_ticks == old @fish[index].fright_ticks }

  @turn = (@turn + 1) % steering_turns
  neighbors = @fish.map(fish => Neighbor(fish))
  for index in @turn..@fish.size by steering_turns {
    @fish[index].urge = steering.urge(@fish[index], neighbors, around)
  }

  // A led fish doesn't wait for its turn, or it would overshoot the pointer.
  if around.lead is some(lead) {
    @fish[lead.fish].urge = steering.led_urge(@fish[lead.fish], lead.pointer, around.half_width)
  }
}

// The other fish that are rising or gulping within sight of this one.
pub fn School.companions(self, index: Int) -> List<Fish> {
  claim result.size == @companion_count(index)

  place = @fish[index].diver.place
  var found = List<Fish>()
  for k, other in @fish {
    is_up = other.diver.course != :waiting
    if k != index and is_up and place.can_see(other.diver.place) { found.push(other) }
  }

  found
}

// This is how companies form. Nothing else tells a fish which one it belongs to.
fn School.meet_companions(edit self, index: Int) {
  claim @has_divers_of(old self)

  heard = @companions(index).map(other => other.rhythm)
  census = @census()
  edit learner = @fish[index]
  learner.was_alone = heard.size < tally.least_companions
  learner.rhythm = census.best_for(learner.rhythm, learner.diver.lung.capacity, heard)
}

// Where a rhythm belongs, in the owner's words.
pub spec fn group_in(school: [Fish], rhythm: Rhythm) -> Group {
  if school.count(fish => fish.rhythm == rhythm) >= 10 { :company(rhythm) } else { :strays }
}

pub fn census_of(school: [Fish]) -> Census {
  claim every rhythm: Rhythm { result.group_of(rhythm) == group_in(school, rhythm) }

  Census(school.map(fish => fish.rhythm))
}

pub fn School.census(self) -> Census { census_of(@fish) }

// Frightens every fish that's inside an ellipse, for a second or two, unless its index is `spared`.
pub fn School.frighten(edit self, center: Vec2, radii: Vec2, spared: Int? = none) {
  claim @has_divers_of(old self)

  for index, edit fish in @fish {
    if spared != index and ((fish.at() - center) / radii).length() < 1 {
      fish.fright_ticks = @rng.between(60, 120)
    }
  }
}

// A newcomer with the same size of lung comes out of the weeds, so the swamp never empties.
pub fn School.replace(edit self, index: Int, half_width: F32) {
  claim @fish.size == old @fish.size
  claim @fish[index].diver.is_newcomer_for(old @fish[index].diver)
  claim every other, fish in @fish { other == index or fish.diver == old @fish[other].diver }

  capacity = @fish[index].diver.lung.capacity
  (across, quirk) = @rng.float32_pair()
  weeds = to_place(vec2(mix(-0.9, 0.9, across) * half_width, 50))
  @fish[index] = Fish { ..Fish(Diver(capacity, capacity, weeds), quirk), growth: 0 }
}
