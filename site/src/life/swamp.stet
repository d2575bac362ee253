// Everything that lives or moves in the swamp. None of it is on the GPU, so it outlasts a lost one.
import random { Rng }
import shading { Vec2, vec2 }
import ../rules/diver { Diver }
import ../rules/lung { reserve }
import ../rules/peril { Percent, Peril }
import ../rules/warmth { Warmth, air_cost }
import ./fish { Fish }
import ./heron { Heron, Prey }
import ./leaves { Leaves }
import ./minute { Event, Minute }
import ./ripples { Ring }
import ./school { School }
import ./specks { Speck }
import ./steering { Surroundings }
import ./tally { Tally }
import ./units { tick_seconds, to_across }
import ./viewer { Viewer }

const fish_per_unit = 2.2

// The banks are at -half_width and half_width.
pub type Swamp {
  pub readonly school: School,
  pub readonly rings: List<Ring> = [],
  pub readonly specks: List<Speck> = [],
  pub readonly ticks: Int = 0,
  pub readonly tally: Tally = Tally {},
  pub readonly minute: Minute = Minute(),
  pub heron: Heron,
  pub leaves: Leaves = Leaves(),
  pub half_width: F32,
  pub warmth: Warmth = warmth.usual,
  pub viewer: Viewer = Viewer(),
  rng: Rng,
}

pub fn Swamp.new(seed: Int, half_width: F32) -> Swamp {
  count = (half_width * 2 * fish_per_unit).to_int_clamped(0, 500)
  heron = Heron { x: half_width * 0.15, goal: half_width * 0.15 }
  school = School(seed, count, half_width)
  var swamp = Swamp { school, heron, half_width, rng: random.stream(seed, 1) }
  _ = swamp.leaves.float(half_width * -0.62)
  swamp
}

// An F32 can't count for ever in small steps, so this starts again every two hours.
pub fn Swamp.seconds(self) -> F32 { F32(@ticks % (7200 * units.ticks_a_second)) * tick_seconds }

pub fn Swamp.followed_fish(self) -> Fish? { @school.fish[try @viewer.followed_index()] }

// Returns the leaf's id.
pub fn Swamp.float_leaf(edit self, x: F32) -> Int {
  claim @school.has_divers_of(old @school)

  @rings.push(Ring { at: vec2(x, -0.4), reach: 22, age: 0.15 })
  @leaves.float(x)
}

// Whether the heron has just this moment caught the fish at this index.
pub spec fn Swamp.has_just_caught(self, index: Int) -> Bool {
  @heron.act == :swallowing and @heron.ticks_in_act == 0 and @heron.prey.index == index
}

// Whether this fish is gulping within reach of where the heron is now, and under none of the
// leaves.
spec fn Swamp.exposes(self, diver: Diver) -> Bool {
  diver.course == :gulping
    and (diver.place.x - to_across(@heron.x)).abs() <= peril.reach
    and every leaf in @leaves.all { not leaf.is_over(diver.place.x) }
}

// Whether the minute has these events, and after them one for each that the tally has gained.
spec fn Swamp.has_noted_since(self, events: [Event], before: Tally) -> Bool {
  added = @minute.events[min(events.size, @minute.events.size)..]
  @minute.events == events + added
    and added.count(one => one.what == :gulp(false))
      == @tally.together.gulps - before.together.gulps
    and added.count(one => one.what == :gulp(true)) == @tally.alone.gulps - before.alone.gulps
    and added.count(one => one.what == :caught) == @tally.taken() - before.taken()
}

proof fn notes_add_up(events: [Event], before: Tally, earlier: Swamp, later: Swamp) {
  require earlier.has_noted_since(events, before)
  require later.has_noted_since(earlier.minute.events, earlier.tally)
  claim later.has_noted_since(events, before)
}

pub fn Swamp.tick(edit self) {
  spec was = old self

  // Each fish gets a single `Diver.tick`, in water as warm as the viewer has made it, unless it's
  // caught. So all that's claimed of that is true of every fish in the swamp.
  claim @school.fish.size == was.school.fish.size and @warmth == was.warmth
  claim every index, fish in @school.fish {
    if @has_just_caught(index) {
      fish.diver.is_newcomer_for(was.school.fish[index].diver)
    } else {
      was.school.ticks_to(index, was.warmth, was.viewer.lead()?.fish, fish.diver)
    }
  }

  // No fish gets air for nothing. Unless it was gulping at the surface, it pays what this water
  // costs.
  claim every index, fish in @school.fish {
    before = was.school.fish[index].diver
    has_gulped = before.course == :gulping and before.place.depth == 0
    @has_just_caught(index)
      or has_gulped
      or fish.diver.lung.air == before.lung.air - air_cost(was.warmth)
  }

  // No fish is lured up by a rise that isn't there, or while it's frightened.
  claim every index, fish in @school.fish {
    before = was.school.fish[index]
    if before.diver.course == :waiting
        and fish.diver.course != :waiting
        and fish.diver.lung.air > reserve {
      before.fright_ticks <= 0 and any other in was.school.fish {
        other.diver.course is :joining | :bolting and fish.diver.place.can_see(other.diver.place)
      }
    }
  }

  // A fish that's led takes no part in a rise unless it must, and can't be kept from its air.
  claim every index, fish in @school.fish {
    before = was.school.fish[index].diver
    if was.viewer.lead()?.fish == index and not @has_just_caught(index) {
      if before.course == :gulping {
        fish.diver.place.depth == 0
      } else if fish.diver.lung.air > reserve {
        fish.diver.course == :waiting
      } else {
        fish.diver.course is :bolting | :gulping
      }
    }
  }

  // A fish is caught only by a strike at it, and only if it's still exposed once everything has
  // moved.
  claim if succeeds { School.tick.calls.size == 1 }
  claim every School.tick(moved, _, _) returned _ {
    every index, fish in moved.fish {
      if @has_just_caught(index) {
        was.heron.act == :striking and was.heron.prey.index == index and @exposes(fish.diver)
      }
    }
  }

  // A strike begins only at an exposed fish, and lands once, when its time is up.
  claim if @heron.act == :striking and @heron.ticks_in_act == 0 {
    @exposes(@school.fish[@heron.prey.index].diver)
  }

  claim if succeeds {
    is_due = was.heron.act == :striking and was.heron.ticks_in_act + 1 >= was.heron.act.ticks
    Swamp.land_strike.calls.size == if is_due { 1 } else { 0 }
  }

  // Each act runs its time with the same prey, so a strike never passes to another fish, and the
  // heron always gets back to the hunt.
  claim if was.heron.ticks_in_act + 1 < was.heron.act.ticks {
    @heron.act == was.heron.act
      and @heron.ticks_in_act == was.heron.ticks_in_act + 1
      and @heron.prey.index == was.heron.prey.index
  } else {
    @heron.ticks_in_act == 0
      and (@heron.act is :swallowing | :recovering) == (was.heron.act == :striking)
  }

  // The heron never just watches while there's a fish that it could take.
  claim if @heron.act == :watching {
    every fish in @school.fish { not @exposes(fish.diver) }
  }

  // The heron is held just when some finger has it.
  claim before Heron.tick(_, _, is_held) {
    is_held == any _, grip in was.viewer.grips { grip.thing == :heron }
  }

  // The viewer goes on following the same fish until it's caught, and never follows its newcomer.
  // The same goes for leading.
  claim if was.viewer.followed_index() is some(index) and @has_just_caught(index) {
    @viewer.following is none
  } else {
    identical(@viewer.following, was.viewer.following)
  }

  // Each catch is counted once, and nothing else is.
  claim @tally.taken()
    == was.tally.taken() + if @has_just_caught(@heron.prey.index) { 1 } else { 0 }

  // The minute gains just the gulps and catches that the tally does, and loses just what's too old.
  spec now = was.minute.second + if (was.ticks + 1) % 60 == 0 { 1 } else { 0 }
  spec kept = was.minute.events.filter(event => event.second >= now - 59)
  claim @ticks == was.ticks + 1 and @minute.second == now
  claim @has_noted_since(kept, was.tally)

  @ticks += 1
  if @ticks % units.ticks_a_second == 0 { @minute.begin_next_second() }
  @leaves.tick(@half_width)
  around = Surroundings {
    half_width: @half_width,
    seconds: @seconds(),
    heron_x: @heron.x,
    shelters: @leaves.all.map(leaf => leaf.x),
    lead: @viewer.lead(),
  }

  for index in @school.tick(@warmth, around) {
    invariant @has_noted_since(kept, was.tally)

    spec earlier = self
    @break_surface(index)
    proof notes_add_up(kept, was.tally, earlier, self)
  }

  spec surfaced = self
  @hunt()
  proof notes_add_up(kept, was.tally, surfaced, self)
  @exhale()
  ripples.spread(edit @rings)
  specks.move(edit @specks)
}

// A rising fish lets out its stale air, so a rise leaves a pillar of bubbles behind it.
fn Swamp.exhale(edit self) {
  for fish in @school.fish {
    if fish.diver.is_rising() and @rng.below(22) == 0 {
      @specks.push(specks.bubble(fish.seen_at(), edit @rng))
    }
  }
}

fn Swamp.splash(edit self, at: Vec2, reach: F32, drops: Int) {
  // Whatever makes the splash, none of its spray comes up through a leaf.
  claim before specks.drop(from, _, _) {
    every leaf in old @leaves.all { not leaf.is_over(to_across(from.x)) }
  }

  @rings.push(Ring { at, reach })
  if @peril().shelters(to_across(at.x)) { return }
  for _ in 0..drops { @specks.push(specks.drop(at, 14 + reach * 0.5, edit @rng)) }
}

// A crowd's rings are mostly small, so that the few wide ones stand out.
fn Swamp.break_surface(edit self, index: Int) {
  claim @has_noted_since(old @minute.events, old @tally)

  fish = @school.fish[index]
  @tally.record(fish.was_alone).gulps += 1
  @minute.note(fish.rhythm, :gulp(fish.was_alone))
  @heron.notice_ripple(fish.at().x)
  reach = if fish.was_alone { 11 } else { 4 + F32(@rng.float()).powi(5) * 24 }
  @splash(fish.seen_at(), reach, 2)
}

fn Swamp.peril(self) -> Peril {
  Peril { heron: to_across(@heron.x), covers: @leaves.covers() }
}

fn Swamp.hunt(edit self) {
  claim @school.fish.size == old @school.fish.size and @warmth == old @warmth
  claim every index, fish in @school.fish {
    was = old @school.fish[index].diver
    if @has_just_caught(index) { fish.diver.is_newcomer_for(was) } else { fish.diver == was }
  }

  claim if @heron.act == :watching {
    every fish in @school.fish { not @exposes(fish.diver) }
  }

  claim if (old @viewer).followed_index() is some(index) and @has_just_caught(index) {
    @viewer.following is none
  } else {
    identical(@viewer.following, old @viewer.following)
  }

  claim @has_noted_since(old @minute.events, old @tally)

  if @heron.tick(@half_width, @viewer.is_holding(:heron)) { @land_strike(@rng.below(100)) }
  if @heron.act == :watching { @choose_prey() }

  // The shadow of open wings reaches all the way to the bed, but a led fish pays it no heed.
  if @heron.spread > 0.5 {
    @school.frighten(vec2(@heron.x, 20), vec2(20, 50), spared: @viewer.lead()?.fish)
  }
}

fn Swamp.choose_prey(edit self) {
  proved require @heron.act == :watching

  // It strikes just when there's an exposed fish, and at one that is.
  claim if @heron.act == :watching {
    every fish in @school.fish { not @exposes(fish.diver) }
  } else {
    @heron.act == :striking and @exposes(@school.fish[@heron.prey.index].diver)
  }

  peril = @peril()
  index = @school.fish.find_where(fish => peril.threatens(fish.diver)) else return
  fish = @school.fish[index]
  @heron.strike(Prey { index, at: fish.seen_at(), build: fish.build() })
}

// By now the fish may have dived, or slipped under a leaf.
fn Swamp.land_strike(edit self, luck: Percent) {
  proved require @heron.act == :recovering
  spec was = old self
  spec prey = was.heron.prey.index

  // Where it's exposed, the odds are those of its real companions, as if nothing else were there.
  claim @has_just_caught(prey)
    == (was.exposes(was.school.fish[prey].diver)
      and luck < peril.odds(was.school.companion_count(prey)))

  (index, at) = (@heron.prey.index, @heron.beak_at())
  fish = @school.fish[index]
  if @peril().catches(fish.diver, @school.companions(index).size, luck) {
    @tally.record(fish.was_alone).taken += 1
    @minute.note(fish.rhythm, :caught)
    @heron.begin(:swallowing)
    if @viewer.followed_index() == index { @viewer.stop_following() }
    @school.replace(index, @half_width)
  }

  @school.frighten(at, vec2(8, 5))
  @splash(at, 20, 30)
}
