// The last touches to a frame: bright things glow, the corners darken, and nothing burns out.
import graphics { Frame, Texture }
import shading { Rgb, Vec2, black, direction, exp, smoothstep, transparent, vec2 }

const glow_samples = 20

// Turning by this much each time spreads samples evenly over a disc.
const golden_angle = 2.4

pub fn develop(take frame: Frame, picture: Texture) {
  (width, height) = (frame.width.ceil_div(4), frame.height.ceil_div(4))
  reach = vec2(F32(height) / F32(width), 1) * 0.008
  bright = frame.render_to_texture(width, height, transparent, (edit pass) => {
    pass.fill(pixel => blur(picture, pixel.uv, reach, 0.6))
  })

  glow = frame.render_to_texture(width, height, transparent, (edit pass) => {
    pass.fill(pixel => blur(bright, pixel.uv, reach * 2.5, 0))
  })

  frame.render_to_screen(black, (edit pass) => pass.fill(pixel => {
    color = picture.sample(pixel.uv).rgb() + glow.sample(pixel.uv).rgb() * 0.6
    vignette = 1 - 0.45 * smoothstep(0.35, 0.85, (pixel.uv - 0.5).length())
    (color * vignette).map(amount => max(1 - exp(amount * -1.7), 0.0001).pow(1.35))
  }))
}

// The mean of the light above `threshold`, around a point.
fn blur(picture: Texture, uv: Vec2, reach: Vec2, threshold: F32) -> Rgb {
  var sum = black
  for k in 0..glow_samples {
    offset = direction(F32(k) * golden_angle) * reach * ((F32(k) + 0.5) / glow_samples)
    sum += (picture.sample(uv + offset).rgb() - threshold).max(black)
  }

  sum / glow_samples
}
