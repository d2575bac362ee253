// Taps on the buttons and the roll's rows.
import shading { Vec2, vec2 }
import test_tabs { BrowserTab, css, open_tab, role, wait }
import ./testing/pages { open_swamp }
import ./testing/pointing { can_grip_at, finger_down_at, finger_move_to, pixel, press_at, tap_at }
import ./testing/reading { air_on_card, chosen_rows, has_card, plight_on_card, row_names }

with test_tabs

test "a tap on a fish keeps its card, though the card's close button comes under the finger" {
  set_time_limit(240s)
  (width, height, x, y) = each((375, 553, 330.0, 418.0), (360, 640, 315.0, 505.0))
  tab = open_swamp(size: (width, height), after: 0s, is_touch: true)
  tab.tap(role(:button, "Roll of the companies"))
  wait(10s)
  tap_at(tab, pixel(tab, x, y))
  wait(1s)
  expect has_card(tab)
  tab.tap(role(:button, "Stop following"))
  expect not has_card(tab)
}

test "lifting a finger from the swamp works nothing, whatever has come under it meanwhile" {
  set_time_limit(400s)
  tab = open_swamp(size: (375, 553), after: 10s, is_touch: true)
  tab.press("p")

  // With the roll open, the card comes up at the bottom.
  tab.press("c")
  for (x, y) in [(335.0, 412.0), (345.0, 425.0), (318.0, 418.0), (200.0, 430.0)] {
    expect lifts_quietly(tab, pixel(tab, x, y), key: none)
    tab.press_in("Stop following", "enter")
  }

  // These keys bring up the roll and the help.
  tab.press("c")
  for (x, y) in [(40.0, 60.0), (200.0, 100.0), (4.0, 300.0), (100.0, 400.0)] {
    for (open, close) in [("c", "c"), ("?", "escape")] {
      expect lifts_quietly(tab, pixel(tab, x, y), key: open)
      tab.press(close)
    }
  }
}

fn lifts_quietly(tab: BrowserTab, at: Vec2, key: Str?) -> Bool {
  finger_down_at(tab, at)
  if key is some(pressed) { tab.press(pressed) }
  shown = tab.screen()
  tab.finger_up()
  tab.screen() == shown
}

// In this swamp, Fern breaks up in the frame after 13.5 s, and the rows below it move up.
test "a tap chooses the row that it began on, though another has taken its place, or none if it has gone" {
  set_time_limit(240s)
  is_on_fern = each(false, true)
  tab = open_swamp(after: 13500ms, is_touch: true)
  tab.press("c")
  names = row_names(tab)
  row = (names.find("Fern") else panic("Fern has gone")) + if is_on_fern { 0 } else { 1 }
  tab.finger_down(css(".roll li:nth-child({row + 1})"), 150, 10)
  wait(250ms)
  expect row_names(tab)[row] != names[row]
  tab.finger_up()
  expect chosen_rows(tab) == if is_on_fern { names[..0] } else { names[row..=row] }
}

// A finger other than the first taps the middle of the target.
fn tap_too(tab: BrowserTab, target: Str) {
  box = tab.bounding_box(target)
  tab.finger_down(target, box.width / 2, box.height / 2, finger: 2)
  tab.finger_up(finger: 2)
}

// At 390 by 664, these are on a fish and on the heron.
const on_a_fish = vec2(0, 33)
const on_the_heron = vec2(6, -14)

fn lead_a_fish(tab: BrowserTab) {
  finger_down_at(tab, on_a_fish)
  finger_move_to(tab, on_a_fish + vec2(12, 0))
  expect is_led(tab)
}

fn is_led(tab: BrowserTab) -> Bool { plight_on_card(tab) == "Following your lead" }

test "while one finger leads a fish, another can pause, choose a row, close the card and start again" {
  set_time_limit(240s)
  tab = open_swamp(size: (390, 664), after: 10s, is_touch: true)
  lead_a_fish(tab)
  air = air_on_card(tab)
  tap_too(tab, role(:button, "Pause"))
  wait(500ms)
  expect air_on_card(tab) == air
  tap_too(tab, role(:button, "Play"))
  wait(250ms)
  expect air_on_card(tab) == air - 225

  tap_too(tab, role(:button, "Roll of the companies"))
  tap_too(tab, css(".roll li:nth-child(2)"))
  expect chosen_rows(tab) == row_names(tab)[1..2] and is_led(tab)
  tap_too(tab, role(:button, "Stop following"))
  finger_move_to(tab, vec2(-19, 21))
  expect tab.count(css(".fish-card, .gripping")) == 0

  tab.finger_up()
  lead_a_fish(tab)
  tap_too(tab, role(:button, "Start again with new fish"))
  finger_move_to(tab, vec2(-19, 21))
  expect tab.count(css(".fish-card, .gripping")) == 0 and row_names(tab) == ["Strays"]
}

type Way = second_finger | finger | mouse | enter

// A leaf is 15 to 18 units across, or 77 to 92 pixels. Two slide apart within a few seconds.
test "Float a leaf floats just one, by a tap beside a held heron, a lone tap, a click or Enter" {
  set_time_limit(240s)
  way = each(Way.all)
  tab = open_swamp(size: (390, 664), after: 1s, is_touch: true)
  button = role(:button, "Float a leaf")
  match way {
    :second_finger => {
      finger_down_at(tab, on_the_heron)
      tap_too(tab, button)
      expect tab.count(css(".gripping")) == 1
      tab.finger_up()
    }
    :finger => tab.tap(button)
    :mouse => tab.click(button)
    :enter => tab.press_in(button, "enter")
  }

  // With the leaf that was there at first, that makes two. One may hang over the edge by 25 pixels.
  wait(6s)
  var covered = 0
  for x in 5..390 by 10 {
    if can_grip_at(tab, pixel(tab, F64(x), 305)) { covered += 10 }
  }

  expect 120 <= covered <= 190
}

type Hold =
  | nothing
  | led_fish
  | heron
  | new_leaf
  | slider
  | card
  | button
  | roll
  | scrolled_roll
  | mouse

fn take_hold(tab: BrowserTab, hold: Hold) {
  match hold {
    :nothing => {}
    :led_fish => lead_a_fish(tab)
    :heron => finger_down_at(tab, on_the_heron)
    :new_leaf => finger_down_at(tab, vec2(30, 1))
    :slider => tab.finger_down("Water temperature", 20, 8)
    :card => tab.finger_down(css(".fish-card"), 40, 20)
    :button => tab.finger_down(role(:button, "Float a leaf"), 16, 16)
    :roll => tab.finger_down(css(".roll header"), 130, 10)
    :scrolled_roll => {
      tab.finger_down(css(".roll ul"), 150, 100)
      tab.finger_move(css(".roll ul"), 150, 70)
    }
    :mouse => press_at(tab, on_the_heron)
  }
}

// Each of these would be undone by a second click.
test "the buttons and the rows answer a tap just once, whatever else is being held" {
  set_time_limit(240s)
  hold = each(Hold.all)
  tab = open_swamp(size: (390, 664), after: 4s, is_touch: true)
  tab.press("c")
  tap_at(tab, on_a_fish)
  take_hold(tab, hold)
  expect has_card(tab) and chosen_rows(tab).is_empty()

  tap_too(tab, role(:button, "Pause"))
  expect tab.is_visible("Play")
  for row in [1, 2] {
    tap_too(tab, css(".roll li:nth-child({row + 1})"))
    expect chosen_rows(tab) == row_names(tab)[row..=row]
  }

  tap_too(tab, role(:button, "How it works"))
  expect tab.count(css(".help")) == 1
  tab.focus("Back to the swamp")
  tap_too(tab, role(:button, "Back to the swamp"))
  expect tab.count(css(".help")) == 0
  tap_too(tab, role(:button, "Stop following"))
  expect not has_card(tab)
  tap_too(tab, role(:button, "Start again with new fish"))
  expect row_names(tab) == ["Strays"]
  tap_too(tab, role(:button, "Roll of the companies"))
  expect tab.count(css(".roll")) == 0
}

type Meanwhile = joins | comes_and_goes | leaves

test "a tap is answered once if another finger comes or goes in the middle of it" {
  set_time_limit(120s)
  meanwhile = each(Meanwhile.all)
  tab = open_tab("/")
  if meanwhile == :leaves { tab.finger_down(css("canvas"), 100, 100, finger: 2) }
  tab.finger_down(role(:button, "Pause"), 16, 16)
  if meanwhile != :leaves { tab.finger_down(css("canvas"), 100, 100, finger: 2) }
  if meanwhile != :joins { tab.finger_up(finger: 2) }
  expect tab.is_visible("Pause")
  tab.finger_up()
  if meanwhile == :joins { tab.finger_up(finger: 2) }
  expect tab.is_visible("Play")
}

test "a finger that slides away, or is interrupted, works no button, though one that wobbles does" {
  set_time_limit(120s)
  has_company = each(false, true)
  (slide, is_interrupted, is_answered) =
    each((4.0, false, true), (40.0, false, false), (0.0, true, false))
  tab = open_tab("/")
  if has_company { tab.finger_down(css("canvas"), 100, 100, finger: 2) }
  pause = role(:button, "Pause")
  tab.finger_down(pause, 16, 16)
  tab.finger_move(pause, 16 + slide, 16)
  if is_interrupted { tab.cancel_touch() } else { tab.finger_up() }
  expect tab.count(role(:button, "Play")) == if is_answered { 1 } else { 0 }
}

test "two fingers on Pause each work it, though its icon changes between them" {
  set_time_limit(120s)
  tab = open_tab("/")
  for finger in [1, 2] {
    tab.finger_down(role(:button, "Pause"), 18, 18, finger: finger)
  }

  tab.finger_up(finger: 1)
  expect tab.is_visible("Play")
  tab.finger_up(finger: 2)
  expect tab.is_visible("Pause")
}
