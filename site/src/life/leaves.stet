// The lily leaves that shelter fish from the heron. Each unfurls, floats for a while, and withers.
import shading { Vec2, abs, clamp, random, sin, smoothstep, vec2 }
import ../rules/peril { Cover }
import ../rules/place { Across }
import ./units { tick_seconds, ticks_a_second, to_across }

pub const most_leaves = 5

const lifetime = 150 * ticks_a_second
const withering = 5 * ticks_a_second

pub data Leaf { id: Int, x: F32, age: Int = 0, ticks_left: Int = lifetime }

pub fn Leaf.radius(self) -> F32 {
  grown = 7.5 + random(@id) * 1.5
  grown * smoothstep(-6, 24, F32(@age)) * smoothstep(-6, 120, F32(@ticks_left))
}

// Whether the leaf, at the size that it's drawn, lies over this part of the surface.
pub spec fn Leaf.is_over(self, x: Across) -> Bool {
  to_across(@x - @radius()) <= x <= to_across(@x + @radius())
}

// This runs from 0 for a green leaf to 1 for a brown one.
pub fn Leaf.decay(self) -> F32 { smoothstep(F32(4 * withering), 0, F32(@ticks_left)) }

pub fn Leaf.at(self) -> Vec2 { vec2(@x, sin(F32(@age) * 0.02) * 0.12 - 0.4) }

// The oldest leaf comes first.
pub type Leaves { pub readonly all: List<Leaf> = [], next_id: Int = 0 }

pub fn Leaves.new() -> Leaves { Leaves {} }

// Returns the new leaf's id. If there are too many, the oldest begins to wither.
pub fn Leaves.float(edit self, x: F32) -> Int {
  @next_id += 1
  @all.push(Leaf { id: @next_id, x })
  for edit leaf in @all {
    if leaf.id <= @next_id - most_leaves { leaf.ticks_left = min(leaf.ticks_left, withering) }
  }

  @next_id
}

pub fn Leaves.move(edit self, id: Int, x: F32) {
  for edit leaf in @all {
    if leaf.id == id { leaf.x = x }
  }
}

pub fn Leaves.tick(edit self, half_width: F32) {
  nudges = @all.map(leaf => @nudge(leaf))
  for index, edit leaf in @all {
    leaf.x = clamp(leaf.x + nudges[index] * tick_seconds, 4 - half_width, half_width - 4)
    leaf.age += 1
    leaf.ticks_left -= 1
  }

  @all.retain(leaf => leaf.ticks_left > 0)
}

// Leaves that overlap slide apart.
fn Leaves.nudge(self, leaf: Leaf) -> F32 {
  var speed: F32 = 0
  for other in @all {
    overlap = max(leaf.radius() + other.radius() - 1 - abs(leaf.x - other.x), 0)
    is_left = leaf.x < other.x or (leaf.x == other.x and leaf.id < other.id)
    if other.id != leaf.id {
      speed += if is_left { -overlap } else { overlap }
    }
  }

  speed
}

pub fn Leaves.covers(self) -> List<Cover> {
  @all.map(leaf => Cover {
    left: to_across(leaf.x - leaf.radius()),
    right: to_across(leaf.x + leaf.radius()),
  })
}
