// Everything that lives or moves in the swamp. None of it is on the GPU, so it outlasts a lost one.
import shading { random }
import ../rules/warmth { Warmth }
import ./ripples { Ring }
import ./school { School }
import ./steering { Surroundings }
import ./units { tick_seconds }

const fish_per_unit = 2.2

// The banks are at -half_width and half_width.
pub type Swamp {
  pub readonly school: School,
  pub readonly rings: List<Ring> = [],
  pub readonly ticks: Int = 0,
  pub half_width: F32,
  pub warmth: Warmth = warmth.usual,
}

pub fn Swamp.new(seed: Int, half_width: F32) -> Swamp {
  count = (half_width * 2 * fish_per_unit).to_int_clamped(0, 500)
  Swamp { school: School(seed, count, half_width), half_width }
}

// An F32 can't count for ever in small steps, so this starts again every two hours.
pub fn Swamp.seconds(self) -> F32 { F32(@ticks % (7200 * units.ticks_a_second)) * tick_seconds }

pub fn Swamp.tick(edit self) {
  @ticks += 1
  around = Surroundings { half_width: @half_width, seconds: @seconds() }
  for index in @school.tick(@warmth, around) { @break_surface(index) }
  ripples.spread(edit @rings)
}

// Most rings are small, so that the few wide ones stand out when a crowd comes up.
fn Swamp.break_surface(edit self, index: Int) {
  fish = @school.fish[index]
  @rings.push(Ring { at: fish.seen_at(), reach: 4 + random(@ticks + index * 99).powi(5) * 22 })
}
