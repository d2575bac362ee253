// What's behind the fish: open water, sunbeams and the muddy bed.
import shading { Rgb, Vec2, black, noise, rgb, smoothstep, vec2 }
import ./light { Light }
import ./stage { bed, horizon }

pub fn color_at(at: Vec2, light: Light) -> Rgb {
  if at.y < horizon - 1 { return black }

  silt = noise(at * vec2(0.04, 0.09) + vec2(light.seconds * 0.03, 0))
  var color = light.murk(at) * (0.85 + silt * 0.3)
  for layer in 0..3 { color = with_mud(color, at, F32(layer), light) }
  color + light.sky.sun * rgb(0.2, 0.3, 0.24) * light.beams(at)
}

// Layer 0 is the farthest bank of mud, and layer 2 is the nearest.
fn with_mud(behind: Rgb, at: Vec2, layer: F32, light: Light) -> Rgb {
  top = bed
    - 11
    + layer * 4.5
    + noise(vec2(at.x * 0.045, layer * 7)) * 6
    + noise(vec2(at.x * 0.4, layer)) * 0.7
  if at.y < top - 1 { return behind }

  grain = noise(at * vec2(0.7, 2)) * 0.5 + noise(at * vec2(2.3, 5)) * 0.3
  mud = rgb(0.05, 0.055, 0.03) * (0.12 + (0.4 + grain) * smoothstep(5, 0, at.y - top))
  behind.mix(light.submerge(mud, at, 0.75 - layer * 0.27), smoothstep(-0.3, 0.1, at.y - top))
}
