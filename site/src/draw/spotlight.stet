// Marks the fish that's being followed, and the circle within which it can see a rise.
import gpu
import graphics { RenderPass }
import shading { Quad, Vec2, abs, rgb, sin, smoothstep }
import ../life/units { from_grains }
import ../rules/place
import ./light { Light }

const sight = from_grains(place.sight)
const collar = 3.4

pub fn draw(edit pass: RenderPass, at: Vec2, light: Light) {
  pass.draw_quads(
    gpu.Buffer.of([at]),
    :premultiplied,
    center => Quad.square(center, sight + 1),
    (pixel, center) => {
      offset = pixel.position_2d() - center
      distance = offset.length()
      dashes = smoothstep(-0.4, 0, sin(offset.y.atan2(offset.x + 0.0001) * 44))
      outer = light.cover(abs(distance - sight) - 0.07) * dashes * 0.4
      line = outer + light.cover(abs(distance - collar) - 0.1)

      // Its neighbors are dimmed, so that it stands out even in the thick of its company.
      dimming = light.cover(distance - collar) * 0.75
      (rgb(1.1, 1, 0.8) * line).with_alpha(max(line, dimming))
    },
  )
}
