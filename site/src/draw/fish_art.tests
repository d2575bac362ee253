import ./stage

fn cross(a: Vec2, b: Vec2) -> F32 { a.x * b.y - a.y * b.x }

// Whether a nearer fish is painted over this one at this place.
pub fn is_hidden(fish: Fish, at: Vec2, all: [Fish]) -> Bool {
  all.any(other => other.distance() < fish.distance() and opacity_at(FishArt(other), at) > 0.3)
}

// A place where the fish is painted and isn't hidden.
pub fn part_in_view(fish: Fish, all: [Fish]) -> Vec2 {
  quad = FishArt(fish).quad()
  grid = List.filled_by(
    81,
    k => quad.center + (quad.across * F32(4 - k / 9) + quad.down * F32(k % 9 - 4)) / 5,
  )
  grid.first_where(at => opacity_at(FishArt(fish), at) > 0.6 and not is_hidden(fish, at, all))
    else panic("all of it is hidden")
}

// How opaque the shader paints the fish at this place, on a screen with very small pixels.
pub fn opacity_at(fish: FishArt, at: Vec2) -> F32 {
  quad = fish.quad()
  (offset, area) = (at - quad.center, cross(quad.across, quad.down))
  on_quad = vec2(cross(offset, quad.down), cross(quad.across, offset)) / area
  if not (abs(on_quad.x) <= 1 and abs(on_quad.y) <= 1) { return 0 }
  fish.color_at((on_quad + 1) / 2, Light(stage.camera_for(1), 10_000, 0, 0)).a
}
