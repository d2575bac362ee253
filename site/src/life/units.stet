// Things swim and are drawn in units of a thousand grains. x is 0 in the middle of the swamp, and y
// runs down from the surface.
import shading { Vec2, vec2 }
import ../rules/place { Across, Place, deepest, farthest }

pub const ticks_a_second = 60
pub const tick_seconds: F32 = 1.0 / 60.0

pub fn from_grains(grains: Int) -> F32 { F32(grains) / 1000 }

pub fn to_across(x: F32) -> Across { (x * 1000).round().to_int_clamped(-farthest, farthest) }

pub fn to_point(place: Place) -> Vec2 { vec2(from_grains(place.x), from_grains(place.depth)) }

// The nearest place that's in the water.
pub fn to_place(point: Vec2) -> Place {
  Place { x: to_across(point.x), depth: (point.y * 1000).round().to_int_clamped(0, deepest) }
}

expect to_place(vec2(-1.5, -3)) == Place { x: -1_500, depth: 0 }
expect to_point(Place { x: -1_500, depth: 250 }) == vec2(-1.5, 0.25)
expect to_place(vec2(0.0006, 0.0006)) == Place { x: 1, depth: 1 }
