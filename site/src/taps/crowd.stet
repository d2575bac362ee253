// Makes the clicks that a browser withholds while several fingers are down.
//
// A touch's end isn't heard if the element that it began on has gone, as Pause's icon may have. So
// this relies on the line of style.css that gives `.controls button svg` no pointer events.
import browser
import ./buttons { control_of }

// A finger that slides this many pixels isn't tapping. Browsers allow about as much.
const slop = 15.0

data Tap { control: Element, x: F64, y: F64 }

// The fingers that are down and haven't slid, by their ids.
var taps = Map<Int, Tap>()

// Whether there has been more than one finger down since the screen was last clear.
var is_crowded = false

// Pointer events won't do for these, since they all stop while any finger is scrolling the roll.
pub fn listen() {
  document.on_touchstart(event => begin(event))
  document.on_touchmove(event => slide(event))
  document.on_touchend(event => lift(event))
}

fn begin(event: TouchEvent) {
  @is_crowded = event.touches.size > 1
  if not @is_crowded { @taps.clear() }
  for touch in event.changed_touches {
    control = control_of(touch.target) else continue
    @taps[touch.identifier] = Tap { control, x: touch.client_x, y: touch.client_y }
  }
}

fn slide(event: TouchEvent) {
  for touch in event.changed_touches {
    tap = @taps.get(touch.identifier) else continue
    if (touch.client_x - tap.x).hypot(touch.client_y - tap.y) >= slop {
      _ = @taps.swap_remove(touch.identifier)
    }
  }
}

fn lift(event: TouchEvent) {
  if not @is_crowded { return }

  // If some browser did send a click, the button would be worked twice.
  if event.cancelable { event.prevent_default() }
  for touch in event.changed_touches {
    if @taps.swap_remove(touch.identifier) is some(tap) { buttons.work(tap.control) }
  }
}
