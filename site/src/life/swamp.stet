// Everything that lives or moves in the swamp. None of it is on the GPU, so it outlasts a lost one.
import random { Rng }
import shading { Vec2, vec2 }
import ../rules/peril { Peril }
import ../rules/warmth { Warmth }
import ./fish { Fish }
import ./heron { Heron, Prey }
import ./leaves { Leaves }
import ./ripples { Ring }
import ./school { School }
import ./specks { Speck }
import ./steering { Surroundings }
import ./tally { Tally }
import ./units { tick_seconds, to_across }

const fish_per_unit = 2.2

// The banks are at -half_width and half_width.
pub type Swamp {
  pub readonly school: School,
  pub readonly rings: List<Ring> = [],
  pub readonly specks: List<Speck> = [],
  pub readonly ticks: Int = 0,
  pub readonly tally: Tally = Tally {},
  pub heron: Heron,
  pub leaves: Leaves = Leaves(),
  pub half_width: F32,
  pub warmth: Warmth = warmth.usual,
  // The index of the fish that the viewer is following.
  pub followed: Int? = none,
  rng: Rng,
}

pub fn Swamp.new(seed: Int, half_width: F32) -> Swamp {
  count = (half_width * 2 * fish_per_unit).to_int_clamped(0, 500)
  heron = Heron { x: half_width * 0.15, goal: half_width * 0.15 }
  school = School(seed, count, half_width)
  var swamp = Swamp { school, heron, half_width, rng: random.stream(seed, 1) }
  _ = swamp.leaves.float(half_width * -0.62)
  swamp
}

// An F32 can't count for ever in small steps, so this starts again every two hours.
pub fn Swamp.seconds(self) -> F32 { F32(@ticks % (7200 * units.ticks_a_second)) * tick_seconds }

pub fn Swamp.followed_fish(self) -> Fish? { @school.fish[try @followed] }

// Returns the leaf's id.
pub fn Swamp.float_leaf(edit self, x: F32) -> Int {
  @rings.push(Ring { at: vec2(x, -0.4), reach: 22, age: 0.15 })
  @leaves.float(x)
}

pub fn Swamp.tick(edit self) {
  @ticks += 1
  @leaves.tick(@half_width)
  around = Surroundings {
    half_width: @half_width,
    seconds: @seconds(),
    heron_x: @heron.x,
    shelters: @leaves.all.map(leaf => leaf.x),
  }

  for index in @school.tick(@warmth, around) { @break_surface(index) }
  @hunt()
  @exhale()
  ripples.spread(edit @rings)
  specks.move(edit @specks)
}

// A rising fish lets out its stale air, so a rise leaves a pillar of bubbles behind it.
fn Swamp.exhale(edit self) {
  for fish in @school.fish {
    if fish.diver.is_rising() and @rng.below(22) == 0 {
      @specks.push(specks.bubble(fish.seen_at(), edit @rng))
    }
  }
}

fn Swamp.splash(edit self, at: Vec2, reach: F32, drops: Int) {
  @rings.push(Ring { at, reach })
  for _ in 0..drops { @specks.push(specks.drop(at, 14 + reach * 0.5, edit @rng)) }
}

// A crowd's rings are mostly small, so that the few wide ones stand out.
fn Swamp.break_surface(edit self, index: Int) {
  fish = @school.fish[index]
  @tally.record(fish.was_alone).gulps += 1
  @heron.notice_ripple(fish.at().x)
  reach = if fish.was_alone { 11 } else { 4 + F32(@rng.float()).powi(5) * 24 }
  drops = if @peril().shelters(fish.diver.place.x) { 0 } else { 2 }
  @splash(fish.seen_at(), reach, drops)
}

fn Swamp.peril(self) -> Peril {
  Peril { heron: to_across(@heron.x), covers: @leaves.covers() }
}

fn Swamp.hunt(edit self) {
  if @heron.tick(@half_width) { @land_strike() }
  if @heron.act == :watching { @choose_prey() }

  // The shadow of open wings reaches all the way to the bed.
  if @heron.spread > 0.5 { @school.frighten(vec2(@heron.x, 20), vec2(20, 50)) }
}

fn Swamp.choose_prey(edit self) {
  peril = @peril()
  index = @school.fish.find_where(fish => peril.threatens(fish.diver)) else return
  fish = @school.fish[index]
  @heron.strike(Prey { index, at: fish.seen_at(), build: fish.build() })
}

// By now the fish may have dived, or slipped under a leaf.
fn Swamp.land_strike(edit self) {
  (index, at) = (@heron.prey.index, @heron.prey.at)
  fish = @school.fish[index]
  if @peril().catches(fish.diver, @school.companions(index).size, @rng.below(100)) {
    @tally.record(fish.was_alone).taken += 1
    @heron.begin(:swallowing)
    if @followed == index { @followed = none }
    @school.replace(index, @half_width)
  }

  @school.frighten(at, vec2(8, 5))
  @splash(at, 20, 30)
}
