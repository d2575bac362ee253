// Which fish the heron can take.
import ./diver { Diver }
import ./place { Across }

// The heron's beak reaches this many grains to either side of where it stands.
pub const reach = 15_000

pub type Percent = Int where 0 <= it < 100

// The stretch of the surface that a leaf covers.
pub data Cover { left: Across, right: Across }

// What's waiting above the water.
pub data Peril { heron: Across, covers: List<Cover> }

pub fn Peril.shelters(self, x: Across) -> Bool {
  @covers.any(cover => cover.left <= x <= cover.right)
}

pub fn Peril.threatens(self, diver: Diver) -> Bool {
  diver.course == :gulping
    and (diver.place.x - @heron).abs() <= reach
    and not @shelters(diver.place.x)
}

// A crowd confuses the heron, so each companion makes a strike less likely to land.
pub fn odds(companions: Size) -> Percent { 3 + 144 / (2 + companions) }

// `luck` is drawn at random, and a higher number is better for the fish.
pub fn Peril.catches(self, diver: Diver, companions: Size, luck: Percent) -> Bool {
  spec is_in_reach = @heron - reach <= diver.place.x <= @heron + reach
  spec is_covered = any cover in @covers { cover.left <= diver.place.x <= cover.right }

  // A fish is safe below the surface, beyond the beak, or under a leaf.
  claim if diver.place.depth > 0 or not is_in_reach or is_covered { not result }

  // Any other gulp is a risk, however large the crowd, and yet is never certain death.
  claim if diver.course == :gulping and is_in_reach and not is_covered and luck == 0 { result }
  claim if luck >= 75 { not result }

  @threatens(diver) and luck < odds(companions)
}

pub proof fn companions_never_hurt(
  peril: Peril,
  diver: Diver,
  few: Size,
  many: Size,
  luck: Percent,
) {
  claim if few <= many and peril.catches(diver, many, luck) { peril.catches(diver, few, luck) }
}
