// Makes each tap work just the button that it began on, once, however many fingers are down. This
// listens to the whole page, so a button needs nothing but its `on.click`.
import browser

// A finger that slides this many pixels isn't tapping. Browsers allow about as much.
const slop = 15.0

data Tap { control: Element, x: F64, y: F64 }

// The fingers that are down and haven't slid, by their ids.
var taps = Map<Int, Tap>()

// Whether the fingers that are down have had company. A browser sends no click for them if so.
var is_crowded = false

// What the latest press began on, until its click comes.
var tapped: Element? = none

pub fn listen() {
  document.on_pointerdown(event => @tapped = control_of(event.target), capture: true)

  // A mouse's click can't go astray.
  document.on_pointerup(event => if event.pointer_type == "mouse" { @tapped = none }, capture: true)
  document.on_click(event => redirect(event), capture: true)

  // Pointer events won't do for these, since they all stop while any finger is scrolling the roll.
  document.on_touchstart(event => begin(event))
  document.on_touchmove(event => slide(event))
  document.on_touchend(event => lift(event))
}

// The button that the target is part of, or else the target itself.
fn control_of(target: EventTarget?) -> Element? {
  element = try target?.as<Element>()
  element.closest("button") else element
}

// A browser clicks whatever is under a finger as it lifts, even if that has only just come there.
fn redirect(click: browser.PointerEvent) {
  // A key's click has no count, and nor has one that's sent from here.
  if click.detail == 0 { return }
  control = @tapped.take() else return
  clicked = click.target?.as<Node>() else return

  // A pen that's dragged off a button clicks what's around it, which does nothing.
  if control.contains(clicked) or clicked.contains(control) { return }
  click.stop_propagation()
  work(control)
}

fn begin(event: TouchEvent) {
  @is_crowded = event.touches.size > 1
  if not @is_crowded { @taps.clear() }
  for touch in event.changed_touches {
    control = control_of(touch.target) else continue
    @taps[touch.identifier] = Tap { control, x: touch.client_x, y: touch.client_y }
  }
}

fn slide(event: TouchEvent) {
  for touch in event.changed_touches {
    tap = @taps.get(touch.identifier) else continue
    if (touch.client_x - tap.x).hypot(touch.client_y - tap.y) >= slop {
      _ = @taps.swap_remove(touch.identifier)
    }
  }
}

fn lift(event: TouchEvent) {
  if not @is_crowded { return }

  // If some browser did send a click, the button would be worked twice.
  if event.cancelable { event.prevent_default() }
  for touch in event.changed_touches {
    if @taps.swap_remove(touch.identifier) is some(tap) { work(tap.control) }
  }
}

// A row may have left the roll since it was touched.
action work(control: Element) {
  overlap if running

  if control.is_connected and control.as<HTMLButtonElement>() is some(button) {
    await button.click()
  }
}
