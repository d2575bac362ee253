import ./stage

fn cross(a: Vec2, b: Vec2) -> F32 { a.x * b.y - a.y * b.x }

// How opaque the shader paints the fish at this place, on a screen with very small pixels.
pub fn opacity_at(fish: FishArt, at: Vec2) -> F32 {
  quad = fish.quad()
  (offset, area) = (at - quad.center, cross(quad.across, quad.down))
  on_quad = vec2(cross(offset, quad.down), cross(quad.across, offset)) / area
  if not (abs(on_quad.x) <= 1 and abs(on_quad.y) <= 1) { return 0 }
  fish.color_at((on_quad + 1) / 2, Light(stage.camera_for(1), 10_000, 0, 0)).a
}
