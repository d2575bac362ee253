// Taps on the buttons and the roll's rows. Places are in pixels from the window's top left.
import test_tabs { BrowserTab, css, role, wait }
import ./looking { open_window }

with test_tabs

fn has_card(tab: BrowserTab) -> Bool { tab.count(css(".fish-card")) == 1 }

test "a tap on a fish keeps its card, though the card's close button comes under the finger" {
  set_time_limit(240s)
  (width, height, x, y) = each((375, 553, 330.0, 418.0), (360, 640, 315.0, 505.0))
  tab = open_window(width, height, 0s, is_touch: true)
  tab.tap(role(:button, "Roll of the companies"))
  wait(10s)
  tab.finger_down(css("canvas"), x, y)
  tab.finger_up()
  wait(1s)
  expect has_card(tab)
  tab.tap(role(:button, "Stop following"))
  expect not has_card(tab)
}
