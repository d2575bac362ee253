// What the viewer makes of one swamp. The swamp knows nothing of it, so it can't affect a fish.
import ../life/swamp { Swamp }
import ./names { Names }

pub type Watch { pub readonly names: Names }

pub fn Watch.new() -> Watch { Watch { names: Names() } }

// A company can form and break up within one frame, so this looks after every tick.
pub fn Watch.tick(edit self, edit swamp: Swamp) {
  swamp.tick()
  for rhythm in swamp.school.census().companies() { @names.give(rhythm) }
}
