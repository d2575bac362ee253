// A shape is given by the distance to its outline, which is negative inside it. Shapes are painted
// over each other in premultiplied colors.
import shading { Quad, Rgb, Rgba, Vec2, abs, mix, saturate, vec2 }
import ./light { Light }

// This is exact only for a circle, but it's close enough near any ellipse's outline.
pub fn ellipse(offset: Vec2, radii: Vec2) -> F32 {
  scaled = max((offset / radii).length(), 0.001)
  slope = max((offset / (radii * radii)).length() / scaled, 1 / max(radii.x, radii.y))
  (scaled - 1) / slope
}

// A line with round ends, whose radius changes evenly along it.
pub fn taper(at: Vec2, from: Vec2, to: Vec2, from_radius: F32, to_radius: F32) -> F32 {
  along = saturate((at - from).dot(to - from) / max((to - from).length_squared(), 0.0001))
  (at - from.mix(to, along)).length() - mix(from_radius, to_radius, along)
}

pub fn over(front: Rgba, back: Rgba) -> Rgba { front + back * (1 - front.a) }

pub fn paint(color: Rgb, distance: F32, light: Light) -> Rgba {
  color.opaque() * light.cover(distance)
}

// The uv that a shader is given at this place, or none if that's outside the quad.
pub fn uv_in(quad: Quad, at: Vec2) -> Vec2? {
  offset = at - quad.center
  area = cross(quad.across, quad.down)
  (across, down) = (cross(offset, quad.down), cross(quad.across, offset))
  if abs(across) < abs(area) and abs(down) < abs(area) {
    (vec2(across, down) / area + 1) / 2
  } else {
    none
  }
}

const slanted = Quad { center: vec2(10, 20), across: vec2(-4, 0), down: vec2(2, 2) }
expect uv_in(slanted, vec2(7, 19)) == vec2(0.75, 0.25) and uv_in(slanted, vec2(5, 21)) is none
expect uv_in(Quad.square(Vec2.zero(), 0), Vec2.zero()) is none

fn cross(a: Vec2, b: Vec2) -> F32 { a.x * b.y - a.y * b.x }

// Measures a spot from `origin`, with x running along `forward`.
pub fn relative(spot: Vec2, origin: Vec2, forward: Vec2) -> Vec2 {
  (spot - origin).rotate(vec2(forward.x, -forward.y))
}
