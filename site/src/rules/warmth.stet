// The water's temperature, in degrees Celsius, and what it costs a fish.

pub const coolest = 20
pub const usual = 27
pub const warmest = 36

pub type Warmth = Int where coolest <= it <= warmest

// The air that a fish uses in one tick. Warm water gives its gills less oxygen, and its body burns
// more.
pub fn air_cost(warmth: Warmth) -> Int { warmth - 12 }

pub proof fn warmer_water_costs_more(cooler: Warmth, warmer: Warmth) {
  claim if cooler < warmer { 0 < air_cost(cooler) < air_cost(warmer) }
}

expect air_cost(warmest) == 3 * air_cost(coolest)
