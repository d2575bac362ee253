// The rings that spread over the surface wherever something breaks it.
import shading { Vec2, sqrt }
import ./units { tick_seconds }

// `reach` is the radius at which the ring dies away. Its `age` runs from 0 to 1.
pub data Ring { at: Vec2, reach: F32, age: F32 = 0 }

// A ring spreads quickly at first, and then slows.
pub fn Ring.radius(self) -> F32 { 0.6 + @reach * @age * (1.6 - @age * 0.6) }

pub fn spread(edit rings: List<Ring>) {
  for edit ring in rings { ring.age += tick_seconds / sqrt(ring.reach) }
  rings.retain(ring => ring.age < 1)
}
