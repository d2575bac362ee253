// Bubbles, which rising fish leave behind them, and the drops that a splash throws up.
import random { Rng }
import shading { Vec2, mix, sin, vec2 }
import ./units { tick_seconds }

const gravity = 46

// A speck is gone once it gets back to the surface, which is drawn at about this level.
const surface_y = 1.5

pub data Speck { at: Vec2, velocity: Vec2, radius: F32, is_bubble: Bool }

pub fn bubble(at: Vec2, edit rng: Rng) -> Speck {
  (size, sideways) = rng.float32_pair()
  velocity = vec2(mix(-4, 4, sideways), 0)
  Speck { at, velocity, radius: mix(0.14, 0.48, size.powi(3)), is_bubble: true }
}

pub fn drop(at: Vec2, force: F32, edit rng: Rng) -> Speck {
  (height, sideways) = rng.float32_pair()
  velocity = vec2(sideways - 0.5, mix(-0.5, -1, height)) * force
  Speck { at, velocity, radius: mix(0.24, 0.12, height), is_bubble: false }
}

pub fn move(edit specks: List<Speck>) {
  for edit speck in specks {
    if speck.is_bubble {
      wobble = sin(speck.at.y * 1.3 + speck.radius * 99) * 2
      speck.velocity = speck.velocity.mix(vec2(wobble, -3 - speck.radius * 16), 0.05)
    } else {
      speck.velocity.y += gravity * tick_seconds
    }

    speck.at += speck.velocity * tick_seconds
  }

  specks.retain(speck => speck.is_bubble == (speck.at.y > surface_y))
}

test "bubbles and drops all come back to the surface" (seed: u8) {
  var rng = random.new(seed)
  var specks: List<Speck> = [bubble(vec2(0, 50), edit rng), drop(vec2(0, 0), 24, edit rng)]
  move(edit specks)
  expect specks[0].at.y < 50 and specks[1].at.y < 0
  for _ in 0..660 { move(edit specks) }
  expect specks.is_empty()
}
