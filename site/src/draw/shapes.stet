// Distances to the outlines of simple shapes. Each is negative inside its shape.
import shading { Vec2, mix, saturate }

// This is exact only for a circle, but it's close enough near any ellipse's outline.
pub fn ellipse(offset: Vec2, radii: Vec2) -> F32 {
  scaled = max((offset / radii).length(), 0.001)
  slope = max((offset / (radii * radii)).length() / scaled, 1 / max(radii.x, radii.y))
  (scaled - 1) / slope
}

// A line with round ends, whose radius changes evenly along it.
pub fn taper(at: Vec2, from: Vec2, to: Vec2, from_radius: F32, to_radius: F32) -> F32 {
  along = saturate((at - from).dot(to - from) / max((to - from).length_squared(), 0.0001))
  (at - from.mix(to, along)).length() - mix(from_radius, to_radius, along)
}
