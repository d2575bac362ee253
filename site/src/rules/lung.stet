// A fish's lung, which holds a whole number of units of air.

// This is the emergency reserve. It's the same for every fish, since they all have as far to swim.
pub const reserve = 5_000

pub const smallest = 17_000
pub const largest = 47_000

pub type Capacity = Int where smallest <= it <= largest
pub type Air = Int where 0 <= it <= largest

pub type Lung { pub readonly capacity: Capacity, pub readonly air: Air }
  claim @air <= @capacity

// Any air that doesn't fit is left out.
pub fn Lung.new(capacity: Capacity, air: Air) -> Lung {
  claim result.capacity == capacity and result.air == min(air, capacity)

  Lung { capacity, air: min(air, capacity) }
}

pub fn Lung.gulp(edit self, mouthful: Air) {
  claim @capacity == old @capacity
  claim @air == min(old @air + mouthful, @capacity)

  room = @capacity - @air
  @air += min(mouthful, room)
}

pub fn Lung.spend(edit self, amount: Air) {
  proved require amount <= @air
  claim @capacity == old @capacity and @air == old @air - amount

  @air -= amount
}

pub fn Lung.is_full(self) -> Bool { @air == @capacity }

pub fn Lung.is_at_reserve(self) -> Bool { @air <= reserve }

// With this much air or less, it's worth going up with a crowd.
pub fn Lung.joining_level(self) -> Int { reserve + (@capacity - reserve) * 45 / 100 }

// A fish is nearly due when it's down to 45% of the air that it can hold above its reserve.
pub fn Lung.is_nearly_due(self) -> Bool {
  claim result == (100 * (@air - reserve) <= 45 * (@capacity - reserve))

  @air <= @joining_level()
}
