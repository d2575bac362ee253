// Finds the button that a tap began on, and works it.
import browser

// The button that the target is part of, or else the target itself.
pub fn control_of(target: EventTarget?) -> Element? {
  element = try target?.as<Element>()
  element.closest("button") else element
}

// A row may have left the roll since it was touched.
pub action work(control: Element) {
  overlap if running

  if control.is_connected and control.as<HTMLButtonElement>() is some(button) {
    await button.click()
  }
}
