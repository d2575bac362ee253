// Makes each tap work just the button that it began on, once, however many fingers are down. That
// takes two mechanisms, which share no state:
//
// - For a lone finger, the browser sends a click, but perhaps to the wrong place. taps/lone.stet
//   sends it back to where the tap began.
// - For a crowd of fingers, it sends no click at all. taps/crowd.stet makes one, with the help of a
//   line in style.css.
//
// Both listen to the whole page, so a button needs nothing but its `on.click`.
import ./taps/crowd
import ./taps/lone

pub fn listen() {
  lone.listen()
  crowd.listen()
}
