// The small bright things: bubbles, drops, fireflies, and the motes that hang in the water.
import gpu
import graphics { RenderPass }
import shading { Quad, Rgb, Vec2, exp, fract, mix, random, rgb, sin, smoothstep, vec2 }
import ../life/specks { Speck }
import ./light { Light }
import ./stage { bed, waterline }

pub fn draw(edit pass: RenderPass, specks: [Speck], light: Light) {
  pass.draw_quads(
    gpu.Buffer.of(specks),
    :alpha,
    speck => Quad.square(speck.at, speck.radius + light.pixel),
    (pixel, speck) => {
      offset = (pixel.position_2d() - speck.at) / speck.radius
      gleam = smoothstep(0.5, 0.1, (offset + 0.35).length())
      film = if speck.is_bubble {
        0.1 + smoothstep(0.5, 1, offset.length()) * 0.35 + gleam * 0.5
      } else {
        0.9
      }

      color = light.sky.ambient * 0.9 + 0.3
      color.with_alpha(film * light.cover((offset.length() - 1) * speck.radius))
    },
  )
}

data Glimmer { at: Vec2, radius: F32, color: Rgb }

// Motes have no state, since the time alone says where each one is.
pub fn draw_motes(edit pass: RenderPass, light: Light) {
  draw_glimmers(edit pass, List.filled_by(260, k => {
    size = random(3 * k + 2)
    across = fract(random(3 * k) + light.seconds * mix(0.001, 0.004, size)) - 0.5
    depth = mix(waterline + 3, bed, random(3 * k + 1)) + sin(light.seconds * 0.3 + F32(k))
    at = vec2(across * light.camera.size.x, depth)
    Glimmer {
      at,
      radius: mix(0.25, 0.6, size * size),
      color: light.sky.sun * (0.06 + light.beams(at) * 2.5),
    }
  }))
}

pub fn draw_fireflies(edit pass: RenderPass, light: Light) {
  draw_glimmers(edit pass, List.filled_by(70, k => {
    phase = light.seconds * mix(0.2, 0.4, random(k + 900)) + F32(k)
    home = vec2((random(k + 1000) - 0.5) * light.camera.size.x, mix(-28, -6, random(k + 1100)))
    glow = smoothstep(0, 1, sin(phase * 4)) * light.sky.night
    Glimmer {
      at: home + vec2(sin(phase) * 7, sin(phase * 1.7) * 3),
      radius: mix(0.4, 0.75, random(k + 1200)),
      color: rgb(5, 6, 0.8) * glow,
    }
  }))
}

fn draw_glimmers(edit pass: RenderPass, glimmers: [Glimmer]) {
  pass.draw_quads(
    gpu.Buffer.of(glimmers),
    :add,
    glimmer => Quad.square(glimmer.at, glimmer.radius),
    (pixel, glimmer) => {
      distance = (pixel.uv * 2 - 1).length()
      glimmer.color.with_alpha(smoothstep(1, 0, distance) * exp(distance * -3))
    },
  )
}
