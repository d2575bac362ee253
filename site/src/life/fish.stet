// One fish. Its Diver decides when it goes up, and this adds how it swims and what it remembers.
import math { tau }
import shading { Vec2, clamp, fract, modulo, vec2 }
import ../rules/diver { Diver }
import ../rules/lung { Capacity, largest, reserve, smallest }
import ../rules/place { Place }
import ../rules/warmth { Warmth }
import ./rhythm { Rhythm }
import ./units { tick_seconds, to_place, to_point }

pub data Fish {
  diver: Diver,
  // A number from 0 to 1 that makes this fish swim a little differently from the others.
  quirk: F32,
  rhythm: Rhythm,
  velocity: Vec2 = Vec2.zero(),
  // The velocity that it's working toward.
  urge: Vec2 = Vec2.zero(),
  // This passes from -1 to 1 as it turns from left to right.
  facing: F32 = 1,
  // The angle that its tail has reached in its beat.
  stroke: F32 = 0,
  fright_ticks: Int = 0,
  // Whether it had next to no companions at its latest gulp.
  was_alone: Bool = false,
  // A newcomer grows into view as this goes from 0 to 1.
  growth: F32 = 1,
}

pub fn Fish.new(diver: Diver, quirk: F32) -> Fish {
  Fish { diver, quirk, rhythm: rhythm.natural(diver.lung.capacity) }
}

// A build runs from 0 for the smallest lung to 1 for the largest. Equal steps in it multiply the
// time between breaths by equal amounts.
const rhythm_range = F32(largest - reserve) / F32(smallest - reserve)

pub fn capacity_for(build: F32) -> Capacity {
  (F32(reserve) + F32(smallest - reserve) * rhythm_range.pow(build)).to_int_clamped(
    smallest, largest,
  )
}

// The build of a fish whose natural rhythm this is.
pub fn build_for(natural: Rhythm) -> F32 {
  (F32(natural) / F32(smallest - reserve)).ln() / rhythm_range.ln()
}

pub fn Fish.build(self) -> F32 { build_for(rhythm.natural(@diver.lung.capacity)) }

pub fn Fish.at(self) -> Vec2 { to_point(@diver.place) }

// How far back from the viewer it swims, from 0 to 1. That decides how it's drawn, and so which
// fish a press picks. The fish themselves see and steer in two dimensions.
pub fn Fish.distance(self) -> F32 { fract(@quirk * 37) }

// The surface is seen at a slant, so a fish that's farther back is drawn a little higher.
pub fn Fish.seen_at(self) -> Vec2 { @at() + vec2(0, 1 - @distance() * 2.4) }

pub fn Fish.is_frightened(self) -> Bool { @fright_ticks > 0 }

// The more air a fish has left, the larger a crowd it takes to tempt it up. Without that, a thin
// trickle of fish would draw up each one as soon as it was due, and they would never all go at
// once.
pub fn Fish.is_tempted_by(self, rises: [Place]) -> Bool {
  lung = @diver.lung
  comfort = F32(lung.air - reserve) / F32(lung.joining_level() - reserve)
  F32(rises.count(rise => @diver.place.can_see(rise))) > comfort.powi(3) * 14
}

// Returns true if the fish has just broken the surface.
pub fn Fish.tick(edit self, warmth: Warmth, rises: [Place], is_led: Bool) -> Bool {
  spec was = old self
  claim @diver.is_tick_after(was.diver, warmth, rises, was.fright_ticks > 0, is_led)
  claim result == (was.diver.course != :gulping and @diver.course == :gulping)
  claim @fright_ticks == max(was.fright_ticks - 1, 0)

  (was_at, was_gulping) = (@at(), @diver.course == :gulping)
  eagerness: F32 = if @diver.is_rising() or is_led { 4.5 } else { 2.6 }
  velocity = @velocity.mix(@urge, eagerness * tick_seconds)
  @diver.tick(warmth, to_place(was_at + velocity * tick_seconds), rises, @is_frightened(), is_led)
  @fright_ticks = max(@fright_ticks - 1, 0)

  // The rules may have made a bolting fish climb faster than it wished.
  @velocity = if @diver.course == :bolting { (@at() - was_at) / tick_seconds } else { velocity }
  @move_body()
  @diver.course == :gulping and not was_gulping
}

fn Fish.move_body(edit self) {
  @growth = min(@growth + tick_seconds / 4, 1)
  @facing = clamp(@facing + clamp(@velocity.x * 4 + @facing * 2, -7, 7) * tick_seconds, -1, 1)
  @stroke = modulo(@stroke + (5 + @velocity.length() * 0.9) * tick_seconds, tau)
}
