// How the heron looks. It's painted a part at a time, in premultiplied colors.
import gpu
import graphics { RenderPass }
import shading {
  Quad, Rgb, Rgba, Vec2, direction, mix, noise, rgb, sin, smoothstep, transparent, vec2,
}
import ../life/heron { Heron }
import ./fish_art { FishArt }
import ./heron_pose { Pose, beak_length }
import ./light { Light }
import ./shapes { ellipse, over, paint, relative, taper }

const slate = rgb(0.085, 0.135, 0.21)
const ink = rgb(0.012, 0.02, 0.045)
const pearl = rgb(0.62, 0.64, 0.68)
const horn = rgb(0.9, 0.42, 0.04)

// The water comes up to this far below its feet.
const waterline = 1.7

pub fn draw(edit pass: RenderPass, heron: Heron, light: Light) {
  pose = Pose(heron, light.seconds)
  if heron.act == :swallowing {
    fish_art.draw(edit pass, [meal(heron, pose, light.seconds)], light)
  }

  pass.draw_quads(
    gpu.Buffer.of([pose]),
    :premultiplied,
    bird => Quad.square(bird.feet - vec2(0, 12), 22),
    (pixel, bird) => color_at(bird, pixel.position_2d(), light),
  )
}

// The fish dangles from the beak, and then dwindles as it goes down.
fn meal(heron: Heron, pose: Pose, seconds: F32) -> FishArt {
  left = smoothstep(0.8, 0.66, heron.progress())
  at = pose.to_swamp(pose.head() + pose.aim * (beak_length * mix(0.3, 0.88, left)))
  FishArt.dangling(at, heron.prey.build, left, seconds)
}

fn color_at(pose: Pose, at: Vec2, light: Light) -> Rgba {
  upright = figure(pose, at, light)
  under = at.y - pose.feet.y - waterline
  if under < 0 { return upright }

  // Below the waterline is a wavering reflection of what's above it.
  mirrored = at + vec2(sin(under * 4 - light.seconds * 2) * min(under, 2) * 0.14, under * -2)
  over(upright, figure(pose, mirrored, light) * (0.6 * smoothstep(7.5, 0, under)))
}

fn figure(pose: Pose, at: Vec2, light: Light) -> Rgba {
  spot = pose.from_swamp(at)
  perch = log(at - pose.feet, light)
  with_legs = over(legs(pose, spot, light), over(wing(pose, spot, 0.4, light), perch))
  with_body = over(body(pose, spot, light), over(neck(pose, spot, light), with_legs))
  whole = over(head(pose, spot, light), over(wing(pose, spot, 0, light), with_body))
  light.fall_on(whole)
}

fn log(spot: Vec2, light: Light) -> Rgba {
  grain = noise(spot * vec2(0.5, 3.5))
  trunk = taper(spot, vec2(-7.5, 1.1), vec2(7.5, 1.4), 1.5, 1.05) + grain * 0.2
  snag = taper(spot, vec2(-5, 0.5), vec2(-7.2, -2.6), 0.6, 0.22)
  moss = smoothstep(0.9, 0.2, spot.y + noise(spot * 0.9) * 1.2 - 0.5)
  color = rgb(0.075, 0.042, 0.02).mix(rgb(0.12, 0.17, 0.025), moss) * (0.5 + grain)
  paint(color, max(min(trunk, snag), spot.y - waterline), light)
}

fn legs(pose: Pose, spot: Vec2, light: Light) -> Rgba {
  var nearest: F32 = 9
  for side in 0..2 {
    foot = vec2(F32(side) * 2.4 - 1.2, 0)
    hip = pose.body + vec2(F32(side) * 1.1 - 0.9, 2)
    heel = foot.mix(hip, 0.52) - vec2(0.9 + (pose.body.y + 12.6) * 0.7, 0)
    shank = min(taper(spot, foot, heel, 0.17, 0.24), taper(spot, heel, hip, 0.19, 0.45))
    nearest =
      min(nearest, min(shank, taper(spot, foot - vec2(0.7, 0), foot + vec2(1.5, 0.2), 0.17, 0.1)))
  }

  paint(rgb(0.13, 0.075, 0.03), nearest, light)
}

fn body(pose: Pose, spot: Vec2, light: Light) -> Rgba {
  on_body = relative(spot, pose.body, pose.tilt)
  feathers = noise(vec2(on_body.x * 0.35, on_body.y * 3.2 - on_body.x * on_body.x * 0.05))
  tail = taper(on_body, vec2(-1, 0), vec2(-8, 0.7), 2.6, 0.25)
  breast = paint(slate.mix(pearl, 0.25), min(ellipse(on_body, vec2(5, 2.9)), tail), light)

  shoulder = smoothstep(0.15, -0.15, ellipse(on_body - vec2(2.4, 0.9), vec2(1.6, 0.8)))
  shade = slate * (0.65 + feathers * 0.6 + smoothstep(-0.5, -3, on_body.y) * 0.9)
  plumage = shade.mix(ink, max(shoulder, smoothstep(-4, -7, on_body.x + feathers * 2 - 1)))
  folded = taper(on_body, vec2(1.2, -0.5), vec2(-8.3, 0.4), 2.45, 0.3) + (feathers - 0.5) * 0.3
  over(
    paint(plumage, min(folded, ellipse(on_body + vec2(0.7, 0.6), vec2(4.6, 2.4))), light),
    breast,
  )
}

fn neck(pose: Pose, spot: Vec2, light: Light) -> Rgba {
  var nearest: F32 = 9, side: F32 = 0
  for k in 0..12 {
    (start, end) = (F32(k) / 12, F32(k + 1) / 12)
    (from, to) = (pose.neck_at(start), pose.neck_at(end))
    distance = taper(spot, from, to, neck_radius(start), neck_radius(end))
    if distance < nearest {
      (nearest, side) = (distance, (to - from).normalize_or_zero().cross(spot - from))
    }
  }

  // Long plumes hang from the base of the neck.
  for k in 0..3 {
    root = pose.neck_at(F32(k) * 0.06) + vec2(0.7, 0)
    plume = taper(spot, root, root + vec2(sin(light.seconds + F32(k)) * 0.2 - 0.3, 4.4), 0.4, 0.02)
    if nearest > 0 and plume < nearest { (nearest, side) = (plume, 1) }
  }

  paint(slate.mix(pearl, 0.08 + 0.5 * smoothstep(-0.2, 0.8, side)), nearest, light)
}

fn neck_radius(along: F32) -> F32 { 0.68 + (1 - along).powi(4) * 1.1 }

fn head(pose: Pose, spot: Vec2, light: Light) -> Rgba {
  on_head = relative(spot, pose.head(), pose.aim)
  bill = taper(on_head, vec2(1.5, 0.1), vec2(beak_length, 0), 0.56, 0.05)
  beak = paint(horn * (0.55 + 0.45 * smoothstep(0.15, 0, on_head.y)), bill, light)
  skull = paint(pearl * 1.2, ellipse(on_head - vec2(0.4, 0), vec2(1.75, 1)), light)

  brow = taper(on_head, vec2(0.9, -0.65), vec2(-1, -0.6), 0.16, 0.4)
  crest = taper(on_head, vec2(-1, -0.7), vec2(-4.6, sin(light.seconds * 1.3) * 0.25), 0.28, 0.03)
  eye = (on_head - vec2(1.05, -0.17)).length()
  face = over(paint(horn, eye - 0.32, light), over(skull, beak))
  over(paint(ink, min(min(brow, crest), eye - 0.17), light), face)
}

// An open wing is a fan of feathers along a bent arm. The far one leans forward by `lean`.
fn wing(pose: Pose, spot: Vec2, lean: F32, light: Light) -> Rgba {
  if pose.spread < 0.02 { return transparent }

  angle = mix(-3.5, -2.4 + lean + pose.flap * 0.33, pose.spread)
  root = pose.body + pose.tilt * 2
  var painted = transparent
  for k in 0..13 {
    along = 1 - F32(k) / 12
    quill = root + direction(angle + (1 - along) * 0.5) * (along * 9 * pose.spread)
    tip = quill + direction(angle - 1.55 * (1 - along.powi(3))) * (mix(6.5, 9, along) * pose.spread)
    color = (slate * (1.7 - lean)).mix(ink * 2, smoothstep(2.5, 6.5, (spot - quill).length()))
    distance = taper(spot, quill, tip, 1.1 * pose.spread, 0.5 * pose.spread)
    painted =
      over(paint(color * (0.7 + smoothstep(0, -0.4, distance) * 0.3), distance, light), painted)
  }

  painted
}
