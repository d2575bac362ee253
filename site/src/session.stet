// The swamp that the page is showing, and all that the viewer can do to it.
import ./draw/stage
import ./life/swamp { Swamp }
import ./life/units { ticks_a_second }

const first_seed = 1

// The swamp has been going for this long when it's first seen, so that fish are already rising.
const head_start = 4 * ticks_a_second

pub var swamp = Swamp(first_seed, 0)
var camera = stage.camera_for(1)

// The swamp is stocked when the window's shape is first known, since a wider one holds more fish.
pub fn fit(aspect: F32) {
  @camera = stage.camera_for(aspect)
  @swamp.half_width = stage.half_width(@camera)
  if @swamp.ticks == 0 { stock(first_seed) }
}

fn stock(seed: Int) {
  @swamp = Swamp(seed, @swamp.half_width)
  advance(head_start)
}

pub fn advance(ticks: Int) {
  for _ in 0..ticks { @swamp.tick() }
}
