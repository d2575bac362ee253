// The day, which lasts four minutes. It changes how the swamp looks, and nothing else.
import math { pi }
import shading { Rgb, Vec2, abs, cos, mix, modulo, rgb, sin, smoothstep, sqrt, vec2 }
import ./stage { horizon }

// These are counted in seconds from sunrise.
const opening_time = 30
const sunset_time = 170
const day_length = 240

// `ambient` is the light that falls on things from all around. `night` runs from 0 to 1, and when
// it's 1, `sun` is the moon.
pub data Sky { zenith: Rgb, haze: Rgb, sun: Rgb, ambient: Rgb, night: F32 = 0 }

const dawn = Sky {
  zenith: rgb(0.16, 0.2, 0.38),
  haze: rgb(0.85, 0.42, 0.36),
  sun: rgb(1.3, 0.62, 0.4),
  ambient: rgb(0.7, 0.58, 0.68),
}

const golden = Sky {
  zenith: rgb(0.2, 0.42, 0.42),
  haze: rgb(0.95, 0.68, 0.3),
  sun: rgb(1.5, 1.05, 0.5),
  ambient: rgb(1, 0.95, 0.82),
}

const noon = Sky {
  zenith: rgb(0.18, 0.5, 0.6),
  haze: rgb(0.72, 0.86, 0.55),
  sun: rgb(1.3, 1.25, 0.85),
  ambient: rgb(1, 1.08, 1),
}

const dusk = Sky {
  zenith: rgb(0.2, 0.12, 0.27),
  haze: rgb(1.1, 0.33, 0.1),
  sun: rgb(1.9, 0.6, 0.18),
  ambient: rgb(0.9, 0.58, 0.62),
}

const moonlit = Sky {
  zenith: rgb(0.012, 0.028, 0.085),
  haze: rgb(0.05, 0.115, 0.22),
  sun: rgb(0.3, 0.44, 0.66),
  ambient: rgb(0.17, 0.3, 0.56),
  night: 1,
}

fn since_sunrise(seconds: F32) -> F32 { modulo(seconds + opening_time, day_length) }

pub fn sky_at(seconds: F32) -> Sky {
  time = since_sunrise(seconds)
  dawn
    .mix(golden, smoothstep(5, 30, time))
    .mix(noon, smoothstep(50, 80, time))
    .mix(golden, smoothstep(95, 125, time))
    .mix(dusk, smoothstep(130, 155, time))
    .mix(moonlit, smoothstep(162, 178, time))
    .mix(dawn, smoothstep(228, day_length, time))
}

fn Sky.mix(self, other: Sky, amount: F32) -> Sky {
  Sky {
    zenith: @zenith.mix(other.zenith, amount),
    haze: @haze.mix(other.haze, amount),
    sun: @sun.mix(other.sun, amount),
    ambient: @ambient.mix(other.ambient, amount),
    night: mix(@night, other.night, amount),
  }
}

// The sun crosses from left to right. The moon comes back the other way, so the light never jumps.
pub fn sun_at(seconds: F32, width: F32) -> Vec2 {
  time = since_sunrise(seconds)
  angle =
    pi * (min(time / sunset_time, 1) + max(time - sunset_time, 0) / (day_length - sunset_time))
  vec2(-cos(angle) * width / 4, horizon + 5 - sqrt(abs(sin(angle))) * 22)
}

test "a day passes in four minutes, and has a night in it" {
  for second in 0..240 { expect sky_at(F32(second + 240)) == sky_at(F32(second)) }
  expect sky_at(0).night == 0 and sky_at(120).night == 0 and sky_at(170).night == 1
}
