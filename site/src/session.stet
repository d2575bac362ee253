// The swamp that the page is showing, and all that the viewer can do to it.
import shading { Vec2, vec2 }
import ./draw/stage
import ./life/rhythm { Group }
import ./life/swamp { Swamp }
import ./life/viewer { Finger }
import ./press/hand
import ./press/heron_handle
import ./press/target { Handle, target_at }
import ./roll/watch { Watch }
import ./rules/warmth { coolest, warmest }

const first_seed = 1

// The swamp has been going for this many ticks when it's first seen, so that fish are already
// rising.
const head_start = 75

pub var swamp = Swamp(first_seed, 0)
pub var watch = Watch()
pub var is_paused = false
pub var camera = stage.camera_for(1)
pub var handle = Handle.hidden
var pointer: Vec2? = none

pub live can_grip = @pointer is some(at) and target_at(@swamp, @handle, at) is :thing(_)
pub live is_leading = @swamp.viewer.lead() is not none

// The swamp is stocked when the window's shape is first known, since a wider one holds more fish.
pub fn fit(aspect: F32) {
  @camera = stage.camera_for(aspect)
  @swamp.half_width = stage.half_width(@camera)
  if @swamp.ticks == 0 { stock(first_seed) }
}

fn stock(seed: Int) {
  degrees = @swamp.warmth
  @swamp = Swamp(seed, @swamp.half_width)
  @swamp.warmth = degrees
  @watch = Watch()
  advance(head_start)
}

pub fn advance(ticks: Int) {
  for _ in 0..ticks { @watch.tick(edit @swamp) }
}

pub fn measure_handle() { @handle = heron_handle.measure(@swamp, @camera) }

// Until the first frame there's no swamp to stock.
pub fn restock() {
  if @swamp.ticks > 0 { stock(Random.below(1_000_000)) }
}

pub fn stop_following() { @swamp.viewer.stop_following() }

pub fn choose_row(group: Group) { @watch.choose(group) }

pub fn toggle_pause() { @is_paused = not @is_paused }

pub fn set_warmth(degrees: Int) { @swamp.warmth = degrees.clamp(coolest, warmest) }

pub fn nudge_heron(distance: F32) { @swamp.heron.lead_to(@swamp.heron.x + distance) }

pub fn float_leaf_anywhere() {
  _ = @swamp.float_leaf(F32(Random.below(181) - 90) / 100 * @swamp.half_width)
}

pub fn press(finger: Finger, at: Vec2) { hand.press(edit @swamp, finger, at, @watch, @handle) }

pub fn drag(finger: Finger, to: Vec2) { hand.drag(edit @swamp, finger, to) }

pub fn release(finger: Finger) { hand.release(edit @swamp, finger) }

fn place_of(event: PointerEvent) -> Vec2 {
  uv = vec2(F32(event.x / max(event.width, 1.0)), F32(event.y / max(event.height, 1.0)))
  stage.from_uv(@camera, uv)
}

pub fn pointer_down(event: PointerEvent) {
  if event.button == 0 { press(event.id, place_of(event)) }
}

pub fn pointer_move(event: PointerEvent) {
  @pointer = place_of(event)
  drag(event.id, place_of(event))
}
