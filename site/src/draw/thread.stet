// The faint thread that joins a led fish to the pointer.
import gpu
import graphics { RenderPass }
import shading { Quad, Vec2, abs, rgb, vec2 }
import ./light { Light }
import ./shapes { taper }

const opacity = 0.3

pub fn draw(edit pass: RenderPass, fish: Vec2, pointer: Vec2, light: Light) {
  span = pointer - fish
  pass.draw_quads(
    gpu.Buffer.of([fish.mix(pointer, 0.5)]),
    :premultiplied,
    center => Quad {
      center,
      across: vec2(abs(span.x) / 2 + 1, 0),
      down: vec2(0, abs(span.y) / 2 + 1),
    },
    (pixel, _) => {
      // It ends in a knot, which shows where the pointer is.
      line = taper(pixel.position_2d(), fish, pointer, 0.08, 0.08)
      knot = (pixel.position_2d() - pointer).length() - 0.4
      rgb(1.1, 1, 0.8).opaque() * (light.cover(min(line, knot)) * opacity)
    },
  )
}
