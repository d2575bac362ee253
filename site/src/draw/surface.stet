// The water's surface. It's a mirror in the distance, and lets the depths show nearer the
// waterline.
import gpu
import graphics { RenderPass, Texture }
import shading {
  Quad, Rgba, Vec2, abs, cos, exp, mix, noise, rgb, rgba, sin, smoothstep, tanh, transparent, vec2,
}
import ../life/ripples { Ring }
import ./light { Light }
import ./stage { foreshortening, horizon, to_uv, waterline, waterline_at }

// Adds up the rings in a texture, so that they interfere where they overlap. Its red and green are
// the water's slope, and its blue is the light on the crests.
pub fn draw_waves(edit pass: RenderPass, rings: [Ring]) {
  pass.draw_quads(
    gpu.Buffer.of(rings),
    :sum,
    ring => Quad {
      center: ring.at,
      across: vec2(ring.radius(), 0),
      down: vec2(0, ring.radius() / foreshortening),
    },
    (pixel, ring) => wave(ring, pixel.uv * 2 - 1),
  )
}

fn wave(ring: Ring, offset: Vec2) -> Rgba {
  behind = (1 - offset.length()) * ring.radius()
  strength = smoothstep(0, 0.5, behind) * exp(max(behind, 0) * -0.55) * (1 - ring.age).powi(2)
  slope = offset * (cos(behind * 2.8) * strength)
  rgba(slope.x, slope.y, max(sin(behind * 2.8), 0).powi(6) * strength, 0)
}

// The color is premultiplied. Above the horizon it's just the forest.
pub fn color_at(at: Vec2, forest: Texture, waves: Texture, light: Light) -> Rgba {
  uv = to_uv(light.camera, at)
  if at.y < horizon { return forest.sample(uv) }
  below_waterline = at.y - waterline_at(at.x, light.seconds)
  if below_waterline > 3 { return transparent }

  nearness = (at.y - horizon) / (waterline - horizon)
  rings = waves.sample(uv)
  slope = swell(at, nearness, light.seconds) + rings.rg().map(tanh)
  mirrored = vec2(at.x, horizon - (at.y - horizon) * 1.1) + slope * vec2(1.6, 5)
  reflection = forest.sample(to_uv(light.camera, mirrored)).rgb() * rgb(0.66, 0.74, 0.68)

  sheen = mix(1, 0.2, smoothstep(0, 0.8, nearness)) * light.cover(below_waterline)
  crests = tanh(rings.b * 1.3) * smoothstep(0, -0.8, below_waterline)
  lip = exp(abs(below_waterline) * -6)
    * (0.1 + noise(vec2(at.x * 0.15, light.seconds * 0.5)) * 0.35)
  glint = (light.sky.sun * 0.35 + light.sky.ambient * 0.4 + 0.15) * (crests + lip)
  shadow = smoothstep(3, 0, below_waterline) * light.cover(-below_waterline) * 0.3
  (reflection * sheen + glint).with_alpha(sheen + shadow)
}

// The slope of the small waves that are always there. They crowd together toward the horizon.
fn swell(at: Vec2, nearness: F32, seconds: F32) -> Vec2 {
  on_water = vec2(at.x * 0.13, 16) / (nearness + 0.45)
  across = noise(on_water + vec2(seconds * 0.15, seconds * 0.5))
  along = noise(on_water * 1.7 - vec2(seconds * 0.3, seconds * 0.4))
  (vec2(across, along) - 0.5) * (0.25 + nearness)
}
