// Builds and runs swamps, for tests that need no page.
import shading { Vec2 }
import ../life/fish { Fish }
import ../life/leaves { Leaves }
import ../life/swamp { Swamp, set_fish }
import ../life/units { to_place }
import ../press/hand
import ../roll/watch { Watch }
import ../rules/diver { Diver }
import ../rules/lung { Air, Capacity }

// A resting fish. Air that doesn't fit is left out, so its lung is full unless it's given less.
pub fn fish_at(at: Vec2, air: Air = 47_000, capacity: Capacity = 47_000) -> Fish {
  Fish(Diver(capacity, air, to_place(at)), 0.5)
}

// A swamp of just these fish, at 27 °C, with no leaf to hide under. Its banks are at -60 and 60,
// and its heron is at 9. With this seed, the heron's first strike is a lucky one.
pub fn swamp_of(all: List<Fish>) -> Swamp {
  var swamp = Swamp(2, 60)
  set_fish(edit swamp, all)
  swamp.leaves = Leaves()
  swamp
}

// There are 60 ticks to a second, and the time must come to a whole number of them.
pub fn run_for(edit swamp: Swamp, time: Duration) {
  require time.ms() * 60 % 1000 == 0

  for _ in 0..time.ms() * 60 / 1000 { swamp.tick() }
}

// Follows the fish at this index, or none, with no finger left on it.
pub fn set_followed(edit swamp: Swamp, index: Int?) {
  if index is some(fish) { swamp.viewer.follow(fish, none) } else { swamp.viewer.stop_following() }
}

// A swamp whose heron has just begun a strike that will catch its fish, some way off to one side.
pub fn before_a_catch() -> Swamp {
  var swamp = Swamp(1, 40), at_start = copy swamp
  loop {
    swamp.tick()
    if swamp.heron.act == :striking and swamp.heron.ticks_in_act == 0 { at_start = copy swamp }
    is_aside = (at_start.heron.prey.at.x - at_start.heron.x).abs() > 8
    if swamp.heron.act == :swallowing and is_aside { return at_start }
  }
}

pub fn finish_strike(edit swamp: Swamp) {
  while swamp.heron.act == :striking { swamp.tick() }
}

// A press while no row is chosen, and the heron has no handle.
pub fn plain_press(edit swamp: Swamp, finger: Int, at: Vec2) {
  hand.press(edit swamp, finger, at, Watch(), :hidden)
}
