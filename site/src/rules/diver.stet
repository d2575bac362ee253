// When a fish goes up for air. Other code proposes where it would like to swim, but only
// `Diver.tick` can move it or change its air, so the claims here hold whatever is proposed.
import ./lung { Air, Capacity, Lung, reserve }
import ./place { Depth, Place }
import ./warmth { Warmth, air_cost, warmest }

// A bolting fish climbs at least this many grains in a tick.
pub const least_climb = 250

// A fish at the surface takes in this much in a tick, so a larger lung keeps it there for longer.
const mouthful = 500

// A fish that's joining has chosen to go up with others. One that's bolting has no choice.
pub type Course = waiting | joining | bolting | gulping

pub type Diver { pub readonly lung: Lung, pub readonly place: Place, pub readonly course: Course }
  // A fish at its reserve is always on its way up, or else it has arrived.
  claim if @lung.air <= reserve { @course is :bolting | :gulping }
  // No fish is ever on its way up with air to spare.
  claim if @course == :bolting { @lung.air <= reserve }
  claim if @course == :joining { @lung.is_nearly_due() }
  // A rise ends in a gulp, at the surface and nowhere else.
  claim if @course == :gulping { @place.depth == 0 }
  claim if @course is :joining | :bolting { @place.depth > 0 }
  // No fish ever suffocates. It has enough to reach the surface, even in the warmest water.
  claim @lung.air > air_to_surface(@place.depth) >= 0

spec fn air_to_surface(depth: Depth) -> Int {
  (depth + least_climb - 1) / least_climb * air_cost(warmest)
}

// A new fish always has more than its reserve.
pub fn Diver.new(capacity: Capacity, air: Air, place: Place) -> Diver {
  claim result.course == :waiting

  Diver { lung: Lung(capacity, max(air, reserve + 1)), place, course: :waiting }
}

pub fn Diver.is_rising(self) -> Bool { @course is :joining | :bolting }

// `wish` is where the fish would like to be next, and `rises` has the places of rising fish.
// A fish that the viewer is leading takes no part in a rise, but has to breathe like any other.
pub fn Diver.tick(
  edit self,
  warmth: Warmth,
  wish: Place,
  rises: [Place],
  is_frightened: Bool,
  is_led: Bool = false,
) {
  spec was = old self

  // At its reserve it heads up, even if it's frightened or led, and wherever it would rather go.
  claim if was.lung.air <= reserve { @place.depth <= max(was.place.depth - least_climb, 0) }

  // Otherwise it sets off just when it sees a rise, is nearly due, and isn't frightened or led.
  claim if was.course == :waiting and @lung.air > reserve {
    (@course != :waiting)
      == (not is_frightened
        and not is_led
        and @lung.is_nearly_due()
        and any rise in rises { @place.can_see(rise) })
  }

  // Once it has joined, it carries on whatever it sees, and turns back just when it's frightened or
  // led.
  claim if was.course == :joining and @lung.air > reserve {
    (@course == :waiting) == (is_frightened or is_led)
  }

  // A gulp ends just when the lung is full, or when the fish is frightened and no longer due.
  claim if was.course == :gulping {
    has_enough = @lung.air == @lung.capacity or (is_frightened and not @lung.is_nearly_due())
    @course == if has_enough { :waiting } else { :gulping }
  }

  // So no fish lingers by the heron for nothing, or leaves while it still needs air.
  claim if was.course == :gulping and @course == :gulping {
    was.lung.air < @lung.air < @lung.capacity
  }

  claim if was.course == :gulping and @course != :gulping { not @lung.is_nearly_due() }

  // It gets its wish, except that it can't sink during a rise or a gulp.
  claim @place.x == wish.x and @place.depth <= wish.depth
  claim if was.course == :waiting { @place.depth == wish.depth }
  claim if was.course is :joining | :gulping { @place.depth == min(wish.depth, was.place.depth) }

  // Air comes only from gulps, and a lung never changes its size.
  claim @lung.capacity == was.lung.capacity
  claim if was.course == :gulping {
    @lung.air == min(was.lung.air + mouthful, @lung.capacity)
  } else {
    @lung.air == was.lung.air - air_cost(warmth)
  }

  var lung = @lung
  if @course == :gulping { lung.gulp(mouthful) } else { lung.spend(air_cost(warmth)) }
  place = Place { x: wish.x, depth: min(wish.depth, @deepest_allowed()) }
  chosen = choose(@course, lung, place, rises, is_frightened, is_led)
  has_arrived = chosen != :waiting and place.depth == 0
  self = Diver { lung, place, course: if has_arrived { :gulping } else { chosen } }
}

// Whether a single `Diver.tick` leads here from `was`. A fish that got here could have wished to.
pub spec fn Diver.is_tick_after(
  self,
  was: Diver,
  warmth: Warmth,
  rises: [Place],
  is_frightened: Bool,
  is_led: Bool,
) -> Bool {
  var diver = was
  diver.tick(warmth, @place, rises, is_frightened, is_led)
  diver == self
}

// Whether this fish is resting with a full lung, of the same size as that of the one it replaces.
pub spec fn Diver.is_newcomer_for(self, gone: Diver) -> Bool {
  @course == :waiting and @lung.air == @lung.capacity == gone.lung.capacity
}

fn Diver.deepest_allowed(self) -> Depth {
  match @course {
    :waiting => place.deepest
    :joining | :gulping => @place.depth
    :bolting => max(@place.depth - least_climb, 0)
  }
}

fn choose(
  course: Course,
  lung: Lung,
  place: Place,
  rises: [Place],
  is_frightened: Bool,
  is_led: Bool,
) -> Course {
  if course == :gulping {
    has_enough = lung.is_full() or (is_frightened and not lung.is_nearly_due())
    return if has_enough { :waiting } else { :gulping }
  }

  if lung.is_at_reserve() { return :bolting }
  if is_frightened or is_led or not lung.is_nearly_due() { return :waiting }
  if course == :joining or rises.any(rise => place.can_see(rise)) { :joining } else { :waiting }
}
