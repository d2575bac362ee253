// The heron, which rides a drifting log and stabs at fish that come up beside it.
import shading { Vec2, abs, clamp, mix, sign, vec2 }
import ../rules/peril
import ./units { from_grains, tick_seconds, ticks_a_second }

// It stays where the viewer has put it for this long, and then goes looking for fish again.
const patience = 25 * ticks_a_second

const reach = from_grains(peril.reach)
const stalking_speed = 3.5
const hurrying_speed = 70

// Watching goes on until there's something to strike at, and each other act lasts this many ticks.
pub table Act | ticks: Int {
  watching    | 1
  striking    | 12
  swallowing  | 200
  recovering  | 90
}

pub data Heron {
  x: F32,
  goal: F32,
  // This passes from -1 to 1 as it turns from left to right.
  facing: F32 = -1,
  // How far its wings are open, from 0 to 1.
  spread: F32 = 0,
  ticks_to_stay: Int = 0,
  act: Act = :watching,
  ticks_in_act: Size = 0,
  // The fish of its latest strike.
  prey: Prey = Prey {},
}

pub data Prey { index: Int = 0, at: Vec2 = Vec2.zero(), build: F32 = 0 }

pub fn Heron.lead_to(edit self, x: F32) { (@goal, @ticks_to_stay) = (x, patience) }

// Left to itself, it drifts toward the latest ripple, and stops a neck's length short.
pub fn Heron.notice_ripple(edit self, x: F32) {
  if @ticks_to_stay == 0 and abs(x - @x) > 12 { @goal = x - sign(x - @x) * 9 }
}

pub fn Heron.strike(edit self, prey: Prey) {
  @prey = prey
  @begin(:striking)
}

pub fn Heron.begin(edit self, act: Act) { (@act, @ticks_in_act) = (act, 0) }

// Where its beak comes down. That's short of its prey if it has been dragged out of reach.
pub fn Heron.beak_at(self) -> Vec2 { vec2(clamp(@prey.at.x, @x - reach, @x + reach), @prey.at.y) }

// How far it has got through its act, from 0 to 1.
pub fn Heron.progress(self) -> F32 { F32(@ticks_in_act) / F32(@act.ticks) }

// Returns true if its beak has just hit the water. It has missed unless it's then told to swallow.
pub fn Heron.tick(edit self, half_width: F32, is_held: Bool) -> Bool {
  @drift(half_width, is_held)
  @ticks_in_act += 1
  if @ticks_in_act < @act.ticks { return false }

  has_struck = @act == :striking
  @begin(if has_struck { :recovering } else { :watching })
  has_struck
}

fn Heron.drift(edit self, half_width: F32, is_held: Bool) {
  if not is_held { @ticks_to_stay = max(@ticks_to_stay - 1, 0) }
  @goal = clamp(@goal, 8 - half_width, half_width - 8)
  limit: F32 = if @ticks_to_stay > 0 or abs(@x) > half_width {
    hurrying_speed
  } else {
    stalking_speed
  }

  speed = clamp((@goal - @x) * 5, -limit, limit)
  @x += speed * tick_seconds
  @spread = mix(@spread, if is_held or abs(speed) > 10 { 1 } else { 0 }, 0.08)

  ahead = if @act == :striking {
    @prey.at.x - @x
  } else if abs(speed) > (if @act == :watching { 2 } else { 10 }) {
    speed
  } else {
    @facing
  }

  @facing = clamp(@facing + (if ahead < 0 { -0.22 } else { 0.22 }), -1, 1)
}
