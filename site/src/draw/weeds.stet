// The clumps of tape grass that sway on the bed. They have no state, and are only scenery.
import gpu
import graphics { RenderPass }
import shading { Quad, Rgba, Vec2, abs, mix, random, rgb, saturate, sin, smoothstep, vec2 }
import ./light { Light }
import ./stage { bed }

const blades_per_clump = 7

// `distance` runs from 0 for a blade in front of the fish to 1 for one that's lost in the murk.
data Blade { root: Vec2, height: F32, lean: F32, distance: F32 }

pub table Row | distance: F32 | spacing: F32 | tallest: F32 {
  far         | 0.72          | 11           | 38
  middle      | 0.35          | 19           | 28
  near        | 0.05          | 37           | 19
}

pub fn draw(edit pass: RenderPass, row: Row, light: Light) {
  (distance, spacing, tallest) = (row.distance, row.spacing, row.tallest)
  each_side = (light.camera.size.x / 2 / spacing).to_int_clamped(0, 40) + 1
  var blades = List<Blade>()
  for clump in -each_side..each_side {
    seed = clump * 40 + (distance * 9000).to_int_clamped(0, 9000) + 5000
    root = vec2((F32(clump) + random(seed)) * spacing, bed + 6 - distance * 12)
    for k in 1..=blades_per_clump {
      height = tallest * mix(0.4, 1, random(seed + 1)) * mix(0.4, 1, random(seed + 2 * k))
      lean = random(seed + 2 * k + 1) - 0.5
      blades.push(Blade {
        root: root + vec2(lean * 3, 0),
        height,
        lean: lean * height * 0.5,
        distance,
      })
    }
  }

  pass.draw_quads(
    gpu.Buffer.of(blades),
    :alpha,
    blade => blade.quad(),
    (pixel, blade) => blade.color_at(pixel.position_2d(), light),
  )
}

fn Blade.quad(self) -> Quad {
  half = vec2(@lean, -@height) / 2
  Quad { center: @root + half, across: vec2(2.6 + abs(@lean) / 4, 0), down: half * -1 }
}

fn Blade.color_at(self, at: Vec2, light: Light) -> Rgba? {
  along = saturate((@root.y - at.y) / @height)
  wave = at.y * 0.2 + light.seconds * 0.8 + @root.x * 0.5
  off_center = abs(at.x - @root.x - @lean * along * along - sin(wave) * along * 1.5)
  half_width = (1 - along.powi(4)) * (0.42 + sin(wave * 1.5 + @lean) * 0.14)
  cover = light.cover(off_center - half_width) * smoothstep(0, 0.15, along)
  if cover == 0 { return none }

  green = rgb(0.012, 0.04, 0.025).mix(rgb(0.09, 0.25, 0.07), along * along)
  light.submerge(green, at, @distance).with_alpha(cover)
}
