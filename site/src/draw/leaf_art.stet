// How a lily leaf looks, with its flower and the shade that it casts.
import gpu
import graphics { RenderPass }
import shading {
  Quad, Rgba, Vec2, abs, cos, direction, mix, noise, random, rgb, sin, smoothstep, transparent,
  vec2, white,
}
import ../life/leaves { Leaf }
import ./light { Light }
import ./shapes { ellipse, over, paint, relative }
import ./stage { foreshortening }

const shade_depth = 40

// `notch` is the angle of the slit in its rim, and `bloom` is the size of its flower, if it has
// one.
data LeafArt { at: Vec2, radius: F32, decay: F32, notch: F32, bloom: F32 }

fn art_for(leaves: [Leaf]) -> gpu.Buffer<LeafArt> {
  gpu.Buffer.of(leaves.map(leaf => LeafArt {
    at: leaf.at(),
    radius: leaf.radius(),
    decay: leaf.decay(),
    notch: mix(0.5, 2.6, random(leaf.id + 50)),
    bloom: F32(leaf.id % 2) * smoothstep(30, 240, F32(leaf.age)) * (1 - leaf.decay()),
  }))
}

pub fn draw_shade(edit pass: RenderPass, leaves: [Leaf]) {
  pass.draw_quads(
    art_for(leaves),
    :multiply,
    leaf => Quad.rectangle(
      leaf.at + vec2(0, shade_depth / 2),
      vec2(leaf.radius * 2.2, shade_depth),
      0,
    ),
    (pixel, _) => {
      within = smoothstep(0.5, 0.4 - pixel.uv.y * 0.3, abs(pixel.uv.x - 0.5))
      fade = smoothstep(1, 0, pixel.uv.y) * smoothstep(0, 0.04, pixel.uv.y)
      white.mix(rgb(0.3, 0.42, 0.42), within * fade).opaque()
    },
  )
}

pub fn draw(edit pass: RenderPass, leaves: [Leaf], light: Light) {
  pass.draw_quads(
    art_for(leaves),
    :premultiplied,
    leaf => Quad.square(leaf.at, leaf.radius + 1),
    (pixel, leaf) => {
      spot = pixel.position_2d() - leaf.at
      underside = paint(rgb(0.035, 0.018, 0.015), leaf.outline(spot - vec2(0, 0.4)), light)
      light.fall_on(over(leaf.flower(spot, light), over(leaf.pad(spot, light), underside)))
    },
  )
}

// A spot as it would be seen from above, on a leaf of radius 1 whose notch points along x.
fn LeafArt.flatten(self, spot: Vec2) -> Vec2 {
  relative(spot * vec2(1, foreshortening) / @radius, Vec2.zero(), direction(@notch))
}

fn LeafArt.outline(self, spot: Vec2) -> F32 {
  flat = @flatten(spot)
  ruffle = (noise(flat * 3.5 + 9) - 0.5) * 0.25
  slit = (flat.x * 0.17 - 0.015 - abs(flat.y)) * @radius * 0.5
  max(ellipse(spot, vec2(@radius, @radius / foreshortening)) + ruffle, slit)
}

fn LeafArt.pad(self, spot: Vec2, light: Light) -> Rgba {
  flat = @flatten(spot)
  veins = smoothstep(0.85, 1, cos(flat.y.atan2(flat.x + 0.0001) * 15))
    * smoothstep(1.1, 0.2, flat.length())
  mottle = noise(flat * 3 + @notch * 9)
  green = rgb(0.035, 0.16, 0.02)
    .mix(rgb(0.2, 0.38, 0.04), mottle * 0.4 + veins * 0.5 + flat.length().powi(10) * 0.7)
  paint(
    green.mix(rgb(0.3, 0.15, 0.025), smoothstep(0, 0.5, @decay * 1.5 - mottle)),
    @outline(spot),
    light,
  )
}

// The petals are painted from the outermost in.
fn LeafArt.flower(self, spot: Vec2, light: Light) -> Rgba {
  if @bloom < 0.05 { return transparent }

  var painted = transparent
  for k in 0..9 {
    lean = F32((9 - k) / 2) * (if k % 2 == 0 { 0.35 } else { -0.35 }) * @bloom
    on_petal = relative(spot, vec2(@radius * -0.3, -0.6), direction(lean - 1.57)) / @bloom
    distance = (vec2(on_petal.x - 1.8, abs(on_petal.y) + 2.3).length() - 2.92) * @bloom
    color = rgb(0.9, 0.12, 0.25).mix(rgb(1.5, 1.05, 1.1), smoothstep(0, 3.4, on_petal.x))
    painted =
      over(paint(color * (0.65 + 0.35 * smoothstep(0, -0.25, distance)), distance, light), painted)
  }

  painted
}
