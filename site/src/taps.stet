// Makes each tap work just the button that it began on. This listens to the whole page, so a button
// needs nothing but its `on.click`.
import browser

// What the latest press began on, until its click comes.
var tapped: Element? = none

pub fn listen() {
  document.on_pointerdown(event => @tapped = control_of(event.target), capture: true)

  // A mouse's click can't go astray.
  document.on_pointerup(event => if event.pointer_type == "mouse" { @tapped = none }, capture: true)
  document.on_click(event => redirect(event), capture: true)
}

// The button that the target is part of, or else the target itself.
fn control_of(target: EventTarget?) -> Element? {
  element = try target?.as<Element>()
  element.closest("button") else element
}

// A browser clicks whatever is under a finger as it lifts, even if that has only just come there.
fn redirect(click: browser.PointerEvent) {
  // A key's click has no count, and nor has one that's sent from here.
  if click.detail == 0 { return }
  control = @tapped.take() else return
  clicked = click.target?.as<Node>() else return

  // A pen that's dragged off a button clicks what's around it, which does nothing.
  if control.contains(clicked) or clicked.contains(control) { return }
  click.stop_propagation()
  work(control)
}

// A row may have left the roll since it was touched.
action work(control: Element) {
  overlap if running

  if control.is_connected and control.as<HTMLButtonElement>() is some(button) {
    await button.click()
  }
}
