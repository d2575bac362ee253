// Where the heron's joints are. They're measured from its feet, as if it were facing right.
import math { pi }
import shading { Vec2, abs, direction, mix, noise, sin, smoothstep, vec2 }
import ../life/heron { Heron }

pub const beak_length = 6.2

// The log floats a little behind the fish, and this is the top of it.
const perch_y = -4.6

// `tilt` and `aim` are the directions of its body and its beak.
pub data Pose {
  feet: Vec2,
  facing: F32,
  body: Vec2,
  tilt: Vec2,
  neck: [Vec2; 4],
  aim: Vec2,
  spread: F32,
  flap: F32,
}

pub fn Pose.new(heron: Heron, seconds: F32) -> Pose {
  feet = vec2(heron.x, perch_y + sin(seconds * 1.1) * 0.12)
  facing = if heron.facing < 0 { min(heron.facing, -0.25) } else { max(heron.facing, 0.25) }
  (lunge, toss) = (lunge_of(heron), toss_of(heron))
  prey = vec2(abs(heron.beak_at().x - feet.x), heron.beak_at().y - feet.y)

  body = vec2(-0.8, -12.6).mix(vec2(prey.x * 0.3 - 2.5, -10), lunge)
  tilt = direction(mix(-0.5, 0.35, lunge))
  gaze = 0.15 + smoothstep(0.3, 0.6, noise(vec2(seconds * 0.45, 3))) * 0.4
  aim = direction(mix(mix(gaze, 1.75 - prey.x * 0.05, lunge), -0.9, toss))
  poised = vec2(4.4 + gaze * 3 - toss * 2, -23.4 + gaze * 2.5)
  head = poised.mix(prey - aim * beak_length, lunge)

  // The neck is a Bézier curve, whose S straightens as it lunges.
  shoulder = body + tilt * 3.8
  neck = [
    shoulder,
    shoulder + vec2(7, -3.5).mix(tilt * 4, lunge),
    head - aim * mix(6.5, 3, lunge) + vec2(0, 4) * (1 - lunge) * (1 - toss),
    head,
  ]
  Pose { feet, facing, body, tilt, neck, aim, spread: heron.spread, flap: sin(seconds * 5.5) }
}

// How far it's stretched toward its prey, from 0 to 1.
fn lunge_of(heron: Heron) -> F32 {
  match heron.act {
    :watching => 0
    :striking => heron.progress().powi(2)
    :swallowing => smoothstep(0.22, 0.03, heron.progress())
    :recovering => smoothstep(0.6, 0.08, heron.progress())
  }
}

// How far it has thrown back its head to swallow, from 0 to 1.
fn toss_of(heron: Heron) -> F32 {
  if heron.act == :swallowing { sin(smoothstep(0.5, 1, heron.progress()) * pi) } else { 0 }
}

pub fn Pose.head(self) -> Vec2 { @neck[3] }

// `along` runs from 0 at the shoulder to 1 at the head.
pub fn Pose.neck_at(self, along: F32) -> Vec2 {
  middle = @neck[1].mix(@neck[2], along)
  lower = @neck[0].mix(@neck[1], along).mix(middle, along)
  lower.mix(middle.mix(@neck[2].mix(@neck[3], along), along), along)
}

pub fn Pose.to_swamp(self, spot: Vec2) -> Vec2 { @feet + spot * vec2(@facing, 1) }

pub fn Pose.from_swamp(self, at: Vec2) -> Vec2 { (at - @feet) / vec2(@facing, 1) }
