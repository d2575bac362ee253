// The light at one moment. Everything is colored by it, which makes the parts look like one place.
import shading { Camera2d, Rgb, Rgba, Vec2, exp, noise, rgb, saturate, smoothstep, vec2 }
import ./sky { Sky, sky_at }
import ./stage

pub data Light {
  camera: Camera2d,
  // The size of one of the picture's pixels, in the swamp's units.
  pixel: F32,
  seconds: F32,
  // This runs from 0 in the coolest water to 1 in the warmest.
  heat: F32,
  sky: Sky,
  sun_at: Vec2,
}

pub fn Light.new(camera: Camera2d, rows: Int, seconds: F32, heat: F32) -> Light {
  sun_at = sky.sun_at(seconds, camera.size.x)
  Light { camera, pixel: camera.size.y / F32(rows), seconds, heat, sky: sky_at(seconds), sun_at }
}

// How much of a pixel a shape covers, when its outline is this far away. Inside is negative.
pub fn Light.cover(self, distance: F32) -> F32 { saturate(0.5 - distance / (@pixel * 1.2)) }

// The color of open water, which turns from teal to a soupy green as it warms.
pub fn Light.murk(self, at: Vec2) -> Rgb {
  shallow = rgb(0.02, 0.19, 0.22).mix(rgb(0.14, 0.21, 0.05), @heat * @heat)
  deep = rgb(0.002, 0.016, 0.028).mix(rgb(0, 0.022, 0.017), @heat * @heat)
  sunward = 0.65 + 0.5 * smoothstep(110, 0, (at.x - @sun_at.x).abs())
  (deep + shallow * (exp(max(at.y - stage.waterline, 0) * -0.062) * sunward)) * @sky.ambient
}

// Where the sunbeam that reaches this place came through the surface.
pub fn Light.entry(self, at: Vec2) -> F32 { @sun_at.x + (at.x - @sun_at.x) * 130 / (130 + at.y) }

// The strength of the sunbeams here, from 0 to 1.
pub fn Light.beams(self, at: Vec2) -> F32 {
  x = @entry(at)
  broad = noise(vec2(x * 0.11, @seconds * 0.13))
  fine = noise(vec2(x * 0.55 + 30, @seconds * 0.4))
  broad * broad * (0.35 + fine * fine) * exp(max(at.y, 0) * -0.045)
}

// How a thing of this color looks under water. `distance` runs from 0 to 1, where it's lost to
// view.
pub fn Light.submerge(self, color: Rgb, at: Vec2, distance: F32) -> Rgb {
  lit = color * (@sky.ambient * (0.45 + 0.3 * smoothstep(60, 10, at.y)) + @sky.sun * @beams(at))
  lit.mix(@murk(at), distance)
}

// How a thing of this color looks above the water.
pub fn Light.fall_on(self, color: Rgba) -> Rgba {
  (color.rgb() * (@sky.ambient * 0.85 + 0.12)).with_alpha(color.a)
}
