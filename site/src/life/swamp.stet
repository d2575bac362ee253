// Everything that lives or moves in the swamp. None of it is on the GPU, so it outlasts a lost one.
import random { Rng }
import shading { Vec2, vec2 }
import ../rules/diver { Diver }
import ../rules/lung { reserve }
import ../rules/peril { Percent, Peril }
import ../rules/warmth { Warmth, air_cost }
import ./fish { Fish }
import ./heron { Heron, Prey }
import ./leaves { Leaves }
import ./minute { Event, Minute }
import ./ripples { Ring }
import ./school { School }
import ./specks { Speck }
import ./steering { Surroundings }
import ./tally { Tally }
import ./units { tick_seconds, to_across }
import ./viewer { Viewer }

part swamp/breathing, swamp/counts, swamp/hunt, swamp/splashes

const fish_per_unit = 2.2

// The banks are at -half_width and half_width.
pub type Swamp {
  pub readonly school: School,
  pub readonly rings: List<Ring> = [],
  pub readonly specks: List<Speck> = [],
  pub readonly ticks: Int = 0,
  pub readonly tally: Tally = Tally {},
  pub readonly minute: Minute = Minute(),
  pub heron: Heron,
  pub leaves: Leaves = Leaves(),
  pub half_width: F32,
  pub warmth: Warmth = warmth.usual,
  pub viewer: Viewer = Viewer(),
  rng: Rng,
}

pub fn Swamp.new(seed: Int, half_width: F32) -> Swamp {
  count = (half_width * 2 * fish_per_unit).to_int_clamped(0, 500)
  heron = Heron { x: half_width * 0.15, goal: half_width * 0.15 }
  school = School(seed, count, half_width)
  var swamp = Swamp { school, heron, half_width, rng: random.stream(seed, 1) }
  _ = swamp.leaves.float(half_width * -0.62)
  swamp
}

// An F32 can't count for ever in small steps, so this starts again every two hours.
pub fn Swamp.seconds(self) -> F32 { F32(@ticks % (7200 * units.ticks_a_second)) * tick_seconds }

pub fn Swamp.followed_fish(self) -> Fish? { @school.fish[try @viewer.followed_index()] }

// Returns the leaf's id.
pub fn Swamp.float_leaf(edit self, x: F32) -> Int {
  claim @school.has_divers_of(old @school)

  @rings.push(Ring { at: vec2(x, -0.4), reach: 22, age: 0.15 })
  @leaves.float(x)
}

// The part for each subject spells out what its claims mean.
pub fn Swamp.tick(edit self) {
  spec was = old self

  // The fish, in swamp/breathing.stet.
  claim @school.fish.size == was.school.fish.size and @warmth == was.warmth
  claim @ticks_each_fish_once(was)
  claim @gives_no_air_for_nothing(was)
  claim @lures_no_fish_up(was)
  claim @sends_a_led_fish_up_just_when_it_must(was)

  // The heron, in swamp/hunt.stet.
  claim @strikes_just_at_exposed_fish()
  claim @runs_each_act_its_time(was)
  claim @is_followed_until_caught(was)
  claim before Heron.tick(_, _, is_held) { is_held == was.has_finger_on_heron() }
  claim if succeeds { School.tick.calls.size == 1 }
  claim every School.tick(moved, _, _) returned _ { @catches_only_exposed_prey(was, moved) }
  claim if succeeds {
    Swamp.land_strike.calls.size == if was.is_strike_due() { 1 } else { 0 }
  }

  // The tally and the minute, in swamp/counts.stet.
  spec kept = was.events_to_keep()
  claim @ticks == was.ticks + 1 and @minute.second == was.next_second()
  claim @has_noted_since(kept, was.tally)
  claim @counts_each_catch_once(was)

  @ticks += 1
  if @ticks % units.ticks_a_second == 0 { @minute.begin_next_second() }
  @leaves.tick(@half_width)
  around = Surroundings {
    half_width: @half_width,
    seconds: @seconds(),
    heron_x: @heron.x,
    shelters: @leaves.all.map(leaf => leaf.x),
    lead: @viewer.lead(),
  }

  for index in @school.tick(@warmth, around) {
    invariant @has_noted_since(kept, was.tally)

    spec earlier = self
    @break_surface(index)
    proof notes_add_up(kept, was.tally, earlier, self)
  }

  spec surfaced = self
  @hunt()
  proof notes_add_up(kept, was.tally, surfaced, self)
  @exhale()
  ripples.spread(edit @rings)
  specks.move(edit @specks)
}

fn Swamp.break_surface(edit self, index: Int) {
  claim @has_noted_since(old @minute.events, old @tally)

  fish = @school.fish[index]
  @tally.record(fish.was_alone).gulps += 1
  @minute.note(fish.rhythm, :gulp(fish.was_alone))
  @heron.notice_ripple(fish.at().x)

  // A crowd's rings are mostly small, so that the few wide ones stand out.
  reach = if fish.was_alone { 11 } else { 4 + F32(@rng.float()).powi(5) * 24 }
  @splash(fish.seen_at(), reach, 2)
}
