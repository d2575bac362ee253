// The sky, and the ranks of mossy cypresses that stand in the mist beyond the open water.
import shading { Rgb, Vec2, abs, exp, floor, mix, noise, random, rgb, sin, smoothstep, vec2, white }
import ./light { Light }
import ./stage { horizon }

const ranks = 4

pub fn color_at(at: Vec2, light: Light) -> Rgb {
  haze = haze_at(at, light)
  if at.y > horizon + 2 { return haze }

  var color = haze + light.sky.sun * (2.5 * smoothstep(3, 2.6, (at - light.sun_at).length()))
  color += white * (stars(at, light.seconds) * light.sky.night)
  for rank in 0..ranks {
    nearness = F32(rank + 1) / ranks
    shade = haze.mix(rgb(0.012, 0.034, 0.024) * light.sky.ambient, 1 - (1.12 - nearness).powi(3))
    color = color.mix(shade, max(trunks(at, rank, nearness, light), crowns(at, nearness, light)))
    color = color.mix(haze, mist(at, nearness, light))
  }

  color + light.sky.sun * rays(at, light)
}

fn haze_at(at: Vec2, light: Light) -> Rgb {
  from_sun = ((at - light.sun_at) * vec2(0.6, 1)).length()
  height = smoothstep(horizon, horizon - 40, at.y - from_sun * 0.25)
  light.sky.haze.mix(light.sky.zenith, height) + light.sky.sun * (exp(from_sun * -0.13) * 0.55)
}

fn stars(at: Vec2, seconds: F32) -> F32 {
  cell = (at / 3).map(floor)
  seed = (cell.x * 3 + cell.y * 999 + 99_000).to_int_clamped(0, 200_000)
  star = (cell + vec2(random(seed), random(seed + 1)) * 0.8 + 0.1) * 3
  twinkle = 0.8 + 0.3 * sin(seconds * 2 + star.x * 9)
  smoothstep(0.22, 0, (at - star).length()) * random(seed + 2).powi(4) * twinkle
}

// Each cell of a rank has one tree, whose trunk flares where it meets the water.
fn trunks(at: Vec2, rank: Int, nearness: F32, light: Light) -> F32 {
  spacing = mix(3, 47, nearness * nearness)
  cell = floor(at.x / spacing)
  seed = cell.to_int_clamped(-999, 999) * 8 + rank * 2 + 16_000
  height = max(horizon - at.y, 0)
  middle =
    (cell + mix(0.25, 0.75, random(seed))) * spacing + sin(height * 0.07 + cell * 5) * nearness
  girth = mix(0.1, 1.9, nearness * nearness) * mix(0.6, 1.2, random(seed + 1))
  bark = noise(vec2(cell * 9, at.y * 0.5)) * 0.14
  light.cover(abs(at.x - middle) - girth * (0.75 + bark + exp(height * -0.3) * 1.7))
}

// The leaves overhead, the moss that hangs from them, and the reeds along the far bank.
fn crowns(at: Vec2, nearness: F32, light: Light) -> F32 {
  spot = vec2(at.x + nearness * 300, at.y) / mix(0.5, 1, nearness)
  clearing = smoothstep(45, 0, abs(at.x)) * 5
  top = mix(-31, light.camera.top_left.y - 1, nearness)
  hem = top - clearing + noise(vec2(spot.x * 0.06, 0)) * 9 - 2
  leaves = noise(spot * vec2(0.25, 0.55)) * 3.4 + noise(spot.rotate(vec2(1.3, 0.9))) * 1.3 - 2.4

  strand = spot.x + sin(light.seconds * 0.5 + spot.x * 0.1) * (at.y - hem) * 0.05
  beard = smoothstep(0.45, 0.95, noise(vec2(strand * 0.3, 5))) * mix(5, 12, nearness)
  moss =
    smoothstep(0, -2.5, at.y - hem - beard * (0.45 + noise(vec2(strand * 3.5, at.y * 0.2)) * 0.7))

  stems = noise(vec2((spot.x + at.y * 0.15) * 3.3, 0)) * 4.5 + 1
  reeds = smoothstep(0.4, 1, noise(vec2(spot.x * 0.11, 9))) * stems * nearness + 0.3
  max(
    max(light.cover((at.y - hem - leaves) * 0.5), moss * 0.9),
    smoothstep(0.3, -0.3, horizon - at.y - reeds),
  )
}

// Warm water steams, so the mist is thicker then.
fn mist(at: Vec2, nearness: F32, light: Light) -> F32 {
  drift = noise(
    at * vec2(0.04, 0.16)
      + vec2(light.seconds * 0.05 * nearness, nearness * 9 + light.seconds * 0.04)
  )
  exp(min(at.y - horizon, 0) * mix(0.3, 0.09, light.heat)) * drift * mix(0.25, 0.7, light.heat)
    * (1.25 - nearness)
}

fn rays(at: Vec2, light: Light) -> F32 {
  from_sun = at - light.sun_at
  spokes = noise(from_sun.normalize_or_zero() * 5 + vec2(light.seconds * 0.06, 20))
  exp(from_sun.length() * -0.09) * (0.08 + spokes * spokes * 0.22)
}
