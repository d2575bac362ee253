// How the swamp is laid out in the window. It's seen from the side, as through the glass of a tank,
// with its surface as a band that runs from the horizon down to the waterline.
import shading { Camera2d, Vec2, sin, vec2 }

pub const horizon = -12.0
pub const waterline = 5.0
pub const bed = 53.0

// A circle on the surface looks this many times as wide as it's high.
pub const foreshortening = 3.8

const least_height = 104.0
const least_width = 76.0

// The banks are at the window's edges, unless it's more than this many times as wide as it's high.
const widest_aspect = 5.0

// A tall window shows more sky and more mud, so that the swamp never gets too narrow.
pub fn camera_for(aspect: F32) -> Camera2d {
  height = max(least_height, least_width / aspect)
  top = -42 - (height - least_height) * 0.6
  Camera2d { top_left: vec2(height * aspect / -2, top), size: vec2(height * aspect, height) }
}

pub fn half_width(camera: Camera2d) -> F32 { min(camera.size.x, least_height * widest_aspect) / 2 }

// A uv runs from (0, 0) to (1, 1) across the window.
pub fn from_uv(camera: Camera2d, uv: Vec2) -> Vec2 { camera.top_left + uv * camera.size }

pub fn to_uv(camera: Camera2d, at: Vec2) -> Vec2 { (at - camera.top_left) / camera.size }

// The waterline as it's drawn. It's the near edge of the surface, and heaves a little.
pub fn waterline_at(x: F32, seconds: F32) -> F32 {
  waterline + sin(x * 0.11 + seconds * 0.7) * 0.3 + sin(x * 0.29 - seconds * 1.1) * 0.13
}
