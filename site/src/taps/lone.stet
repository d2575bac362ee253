// Sends a lone tap's click back to the button that it began on, or to none.
import browser
import ./buttons { control_of }

// What the latest press began on, until its click comes.
var began_on: Element? = none

pub fn listen() {
  document.on_pointerdown(event => @began_on = control_of(event.target), capture: true)

  // A mouse's click can't go astray.
  document.on_pointerup(
    event => if event.pointer_type == "mouse" { @began_on = none },
    capture: true,
  )
  document.on_click(event => redirect(event), capture: true)
}

// A browser clicks whatever is under a finger as it lifts, even if that has only just come there.
fn redirect(click: browser.PointerEvent) {
  // A key's click has no count, and nor has one that's sent from here.
  if click.detail == 0 { return }
  control = @began_on.take() else return
  clicked = click.target?.as<Node>() else return

  // A pen that's dragged off a button clicks what's around it, which does nothing.
  if control.contains(clicked) or clicked.contains(control) { return }
  click.stop_propagation()
  buttons.work(control)
}
