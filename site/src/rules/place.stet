// Places in the water, in whole numbers so that rules about them can be proved. They're measured in
// grains. A grown fish is from about 3,000 grains long to nearly 6,000.

pub const deepest = 50_000
pub const sight = 13_000

// This is well beyond the banks of the widest swamp.
pub const farthest = 300_000

// Across is measured from the middle of the swamp, and Depth from its surface.
pub type Across = Int where -farthest <= it <= farthest
pub type Depth = Int where 0 <= it <= deepest

pub data Place { x: Across, depth: Depth }

spec fn squared(length: Int) -> Int { length * length }

// The water is murky, so a fish sees only what's within a circle around it.
pub fn Place.can_see(self, other: Place) -> Bool {
  claim result == (squared(@x - other.x) + squared(@depth - other.depth) <= squared(sight))

  (across, down) = (other.x - @x, other.depth - @depth)
  across * across + down * down <= sight * sight
}

expect Place { x: 0, depth: 0 }.can_see(Place { x: -5_000, depth: 12_000 })
expect not Place { x: 0, depth: 0 }.can_see(Place { x: -5_001, depth: 12_000 })
