// How a fish looks. Its metal shows the size of its lung, and the lung itself glows in its side.
import gpu
import graphics { RenderPass }
import shading {
  Quad, Rgb, Rgba, Vec2, abs, direction, exp, fract, mix, rgb, saturate, sin, smoothstep, sqrt,
  vec2,
}
import ../life/fish { Fish }
import ../roll/watch { Prominence }
import ../rules/lung { Lung }
import ./light { Light }
import ./shapes { ellipse }

const brass = rgb(0.8, 0.58, 0.16)
const bronze = rgb(0.62, 0.29, 0.06)
const copper = rgb(0.44, 0.125, 0.045)

// The quad is this many times as high as it's long.
const slimness = 0.6

pub data FishArt {
  at: Vec2,
  // The cosine and sine of its angle below the level.
  pitch: Vec2,
  facing: F32,
  half_length: F32,
  stroke: F32,
  metal: Rgb,
  fullness: F32 = 0,
  lung_color: Rgb = bronze,
  // These two run from 0 to 1. A fish flashes when it hurries, and fades when it's farther off.
  haste: F32 = 0,
  distance: F32 = 0,
  // This is 1 for a fish that stands out, and -1 for one that's dimmed.
  emphasis: F32 = 0,
}

table emphasis_for(prominence: Prominence) -> F32 {
  :dim    => -1
  :plain  => 0
  :bright => 1
}

pub fn metal_for(build: F32) -> Rgb {
  brass.mix(bronze, saturate(build * 2)).mix(copper, saturate(build * 2 - 1))
}

fn half_length_for(build: F32) -> F32 { mix(1.7, 2.8, build) }

fn lung_color(lung: Lung) -> Rgb {
  if lung.is_at_reserve() { return rgb(4, 0.12, 0.1) }
  if lung.is_nearly_due() { rgb(2, 1.5, 0.7) } else { rgb(0.12, 0.6, 0.5) }
}

pub fn FishArt.new(fish: Fish, prominence: Prominence = :plain) -> FishArt {
  (lung, distance) = (fish.diver.lung, fish.distance())
  FishArt {
    at: fish.seen_at(),
    pitch: direction(fish.velocity.y.atan2(abs(fish.velocity.x) + 4)),
    facing: if fish.facing < 0 { min(fish.facing, -0.45) } else { max(fish.facing, 0.45) },
    half_length: half_length_for(fish.build()) * mix(1.06, 0.9, distance) * fish.growth,
    stroke: fish.stroke,
    metal: metal_for(fish.build()),
    fullness: F32(lung.air) / F32(lung.capacity),
    lung_color: lung_color(lung),
    haste: smoothstep(4, 22, -fish.velocity.y),
    distance,
    emphasis: emphasis_for(prominence),
  }
}

// A fish in the heron's beak, shrunk by `scale`.
pub fn FishArt.dangling(at: Vec2, build: F32, scale: F32, seconds: F32) -> FishArt {
  FishArt {
    at,
    pitch: direction(sin(seconds * 13) * 0.35 - 1.57),
    facing: 1,
    half_length: half_length_for(build) * scale,
    stroke: seconds * 26,
    metal: metal_for(build),
  }
}

// Later fish are painted over earlier ones.
pub fn draw(edit pass: RenderPass, school: [FishArt], light: Light) {
  pass.draw_quads(
    gpu.Buffer.of(school),
    :alpha,
    fish => fish.quad(),
    (pixel, fish) => fish.color_at(pixel.uv, light),
  )
}

// A fish's place is near its head, so that it's the mouth that meets the surface.
pub fn FishArt.quad(self) -> Quad {
  forward = vec2(@pitch.x * @facing, @pitch.y) * @half_length
  down = vec2(-@pitch.y * @facing, @pitch.x) * (@half_length * slimness)
  Quad { center: @at - forward * 0.5, across: forward, down }
}

// The spot on the fish that shows at this part of its quad. On the fish, x runs from -1 at the tail
// to 1 at the nose, and y runs toward the belly.
fn FishArt.spot_at(self, uv: Vec2) -> Vec2 {
  x = uv.x * 2 - 1
  wag = sin(@stroke + x * 2.6) * (0.8 - x).powi(2) * (0.03 + @haste * 0.035)
  vec2(x, (uv.y * 2 - 1) * slimness + wag)
}

// Whether the fish's body or one of its fins is drawn at this place.
pub fn FishArt.covers(self, at: Vec2) -> Bool {
  uv = shapes.uv_in(@quad(), at) else return false
  spot = @spot_at(uv)
  min(body_outline(spot), fin_outline(spot)) < 0
}

fn FishArt.color_at(self, uv: Vec2, light: Light) -> Rgba {
  spot = @spot_at(uv)
  body = light.cover(body_outline(spot) * @half_length)
  fins = light.cover(fin_outline(spot) * @half_length)
  rays = 0.75 + 0.25 * sin(spot.y / (abs(spot.x + 0.3) + 0.2) * 26)
  skin = (@metal * rays).mix(@flank(spot), body) * (1 + @haste * 0.25)

  // Bronze gleams a little even by moonlight, so that the fish can always be followed.
  lit = light.submerge(skin, @at, @distance * 0.45) + skin * (0.14 + light.sky.night * 0.24)
  luster = skin * (saturate(@emphasis) * (0.3 + light.sky.night * 0.2))
  color = (lit + luster).mix(@lung_color, @lung_cover(spot) * (0.9 - @distance * 0.4))

  // A dimmed fish fades most of the way into the water around it.
  color.mix(light.murk(@at) * 0.6, saturate(-@emphasis) * 0.8).with_alpha(max(body, fins * 0.62))
}

fn girth(x: F32) -> F32 {
  head = sqrt(saturate(1 - (max(x - 0.25, 0) / 0.71).powi(2)))
  mix(0.055, 0.27, smoothstep(-0.8, 0.3, x)) * head * (1 - 0.25 * smoothstep(0.4, 1, x))
}

fn body_outline(spot: Vec2) -> F32 {
  max(abs(spot.y) - girth(spot.x), max(spot.x - 0.95, -0.68 - spot.x))
}

fn fin_outline(spot: Vec2) -> F32 {
  tail = shapes.taper(vec2(spot.x, abs(spot.y)), vec2(-0.66, 0.02), vec2(-0.95, 0.24), 0.085, 0.02)
  dorsal = shapes.taper(spot, vec2(0.15, -0.18), vec2(-0.14, -0.47), 0.17, 0.02)
  anal = shapes.taper(spot, vec2(-0.16, 0.12), vec2(-0.4, 0.3), 0.1, 0.02)
  pelvic = shapes.taper(spot, vec2(0.38, 0.2), vec2(0.16, 0.39), 0.07, 0.02)
  min(min(tail, dorsal), min(anal, pelvic))
}

// A dark back, a pale belly, rows of armor plates, a streak of shine and an eye.
fn FishArt.flank(self, spot: Vec2) -> Rgb {
  around = spot.y / max(girth(spot.x), 0.05)
  plates = 0.82 + 0.3 * fract(spot.x * 6 + abs(around) * 0.7) * smoothstep(0.55, 0.45, spot.x)
  shine = exp(-(around + 0.4).powi(2) * 14) * (0.5 + 0.3 * sin(@stroke + spot.x * 3) + @haste * 0.6)
  metal = @metal * (mix(0.22, 1, smoothstep(-1.1, 0.3, around)) * plates)
    + (@metal + rgb(0.3, 0.26, 0.16)) * (shine * 0.7 + smoothstep(0.4, 1, around) * 0.25)
  from_eye = (spot - vec2(0.7, -0.04)).length()
  metal.mix(rgb(1.3, 1.1, 0.6), smoothstep(0.095, 0.07, from_eye))
    * smoothstep(0.035, 0.07, from_eye)
}

// The lung shortens as its air is used.
fn FishArt.lung_cover(self, spot: Vec2) -> F32 {
  length = 0.05 + 0.22 * @fullness
  smoothstep(0.035, -0.025, ellipse(spot - vec2(0.44 - length, 0.05), vec2(length, 0.05)))
}
