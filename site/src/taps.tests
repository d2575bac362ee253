// Taps on the buttons and the roll's rows. Places are in pixels from the window's top left.
import test_tabs { BrowserTab, css, role, wait }
import ./looking { open_window }

with test_tabs

fn has_card(tab: BrowserTab) -> Bool { tab.count(css(".fish-card")) == 1 }

test "a tap on a fish keeps its card, though the card's close button comes under the finger" {
  set_time_limit(240s)
  (width, height, x, y) = each((375, 553, 330.0, 418.0), (360, 640, 315.0, 505.0))
  tab = open_window(width, height, 0s, is_touch: true)
  tab.tap(role(:button, "Roll of the companies"))
  wait(10s)
  tab.finger_down(css("canvas"), x, y)
  tab.finger_up()
  wait(1s)
  expect has_card(tab)
  tab.tap(role(:button, "Stop following"))
  expect not has_card(tab)
}

test "lifting a finger from the swamp works nothing, whatever has come under it meanwhile" {
  set_time_limit(400s)
  tab = open_window(375, 553, 10s, is_touch: true)
  tab.press("p")

  // With the roll open, the card comes up at the bottom.
  tab.press("c")
  for (x, y) in [(335.0, 412.0), (345.0, 425.0), (318.0, 418.0), (200.0, 430.0)] {
    expect lifts_quietly(tab, x, y, key: none)
    tab.press_in("Stop following", "enter")
  }

  // These keys bring up the roll and the help.
  tab.press("c")
  for (x, y) in [(40.0, 60.0), (200.0, 100.0), (4.0, 300.0), (100.0, 400.0)] {
    for (open, close) in [("c", "c"), ("?", "escape")] {
      expect lifts_quietly(tab, x, y, key: open)
      tab.press(close)
    }
  }
}

fn lifts_quietly(tab: BrowserTab, x: F64, y: F64, key: Str?) -> Bool {
  tab.finger_down(css("canvas"), x, y)
  if key is some(pressed) { tab.press(pressed) }
  shown = tab.screen()
  tab.finger_up()
  tab.screen() == shown
}

fn chosen(tab: BrowserTab) -> List<Text> { tab.texts(css(".roll [aria-pressed=true]")) }

// In this swamp, Fern breaks up in the frame after 13.5 s, and the rows below it move up.
test "a tap chooses the row that it began on, though another has taken its place, or none if it has gone" {
  set_time_limit(240s)
  is_on_fern = each(false, true)
  tab = open_window(640, 416, 13500ms, is_touch: true)
  tab.press("c")
  names = tab.texts(css(".roll .name"))
  row = (names.find("Fern") else panic("Fern has gone")) + if is_on_fern { 0 } else { 1 }
  tab.finger_down(css(".roll li:nth-child({row + 1})"), 150, 10)
  wait(250ms)
  expect tab.texts(css(".roll .name"))[row] != names[row]
  tab.finger_up()
  expect chosen(tab) == if is_on_fern { names[..0] } else { names[row..=row] }
}
