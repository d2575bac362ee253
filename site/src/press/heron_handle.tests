import shading { vec2 }
import test_tabs { BrowserTab, becomes_true, css, wait }
import ../testing/pages { open_swamp }
import ../testing/pointing { can_grip_at, middle_of, pixel, point_at, press_arrows, press_at }
import ../testing/reading { air_on_card }

with test_tabs

// The heron ends up 72 units to the left of where it began, over the first leaf or next to it.
fn hide_heron(width: Int, height: Int) -> BrowserTab {
  tab = open_swamp(size: (width, height), after: 4s)
  tab.press("c")
  wait(250ms)
  expect tab.count(css(".heron-handle")) == 0
  for _ in 0..6 {
    tab.press("a")
    wait(500ms)
  }

  wait(1s)
  tab
}

test "a heron that's behind the roll has a handle below it, which drags it out and nothing else" {
  set_time_limit(240s)
  (width, height) = each((1280, 720), (740, 360))
  tab = hide_heron(width, height)
  roll = tab.bounding_box(css(".roll"))
  (x, y) = middle_of(tab, ".heron-handle")
  expect roll.x < x < roll.x + roll.width and y > roll.y + roll.height + 12
  expect tab.bounding_box(css(".heron-handle")).width >= 24

  // The handle is under the heron's body, which is 17 units above the surface.
  handle = pixel(tab, x, y)
  tab.press("c")
  wait(250ms)
  expect tab.count(css(".heron-handle")) == 0
  expect [-8, 8, -10, 10].map(by => can_grip_at(tab, vec2(handle.x + F32(by), -17)))
    == [true, true, false, false]
  tab.press("c")
  wait(250ms)

  // The drag passes over the roll's rows.
  to = pixel(tab, roll.x + roll.width, y) + vec2(30, 0)
  expect can_grip_at(tab, handle)
  tab.pointer_down()
  point_at(tab, pixel(tab, x + 20, roll.y + roll.height - 20))
  point_at(tab, to)
  wait(3s)
  tab.pointer_up()
  expect can_grip_at(tab, vec2(to.x, -17)) and not can_grip_at(tab, to)
  expect tab.count(css(".heron-handle, .gripping, .roll [aria-pressed=true]")) == 0

  // The first leaf is where it was.
  expect can_grip_at(tab, pixel(tab, F64(width) * 0.19, y))
}

test "a press on the lowest part of the handle drags the heron, and picks no fish" {
  set_time_limit(240s)
  (width, height) = each((1280, 720), (740, 360))
  tab = hide_heron(width, height)
  (x, y) = middle_of(tab, ".heron-handle")

  // The handle is round, and its box is that of a square on its corner.
  lowest = y + tab.bounding_box(css(".heron-handle")).height / 8.0.sqrt() - 0.5
  press_at(tab, pixel(tab, x, lowest))
  point_at(tab, pixel(tab, x + 40, lowest))
  wait(2s)
  expect (middle_of(tab, ".heron-handle").0 - x - 40).abs() < 1
    and tab.count(css(".fish-card")) == 0
}

test "a fish that waits under the handle can be picked where it shows" {
  set_time_limit(240s)
  tab = hide_heron(1280, 720)
  (x, _) = middle_of(tab, ".heron-handle")
  press_at(tab, pixel(tab, x, 500))
  point_at(tab, pixel(tab, x, 100))
  expect becomes_true(
    20s,
    () => tab.is_visible("Following your lead") and air_on_card(tab) > 12_000,
  )
  wait(4s)
  tab.press("p")
  tab.pointer_up()
  air = air_on_card(tab)
  tab.click("Stop following")

  // The handle is drawn down to about 5.4 units, and the fish waits at 7.
  across = pixel(tab, x, 0).x
  expect can_grip_at(tab, vec2(across, 5.3)) and not can_grip_at(tab, vec2(across, 6.85))
  tab.pointer_down()
  expect air_on_card(tab) == air
}

test "the keyboard's ring can drag the heron by its handle too" {
  set_time_limit(240s)
  tab = hide_heron(640, 416)
  (x, _) = middle_of(tab, ".heron-handle")
  tab.focus(css(".marker"))
  press_arrows(tab, vec2(pixel(tab, x, 0).x, 2))
  tab.key_down("space")
  press_arrows(tab, vec2(10, 0))
  wait(2s)
  expect (middle_of(tab, ".heron-handle").0 - x - 40).abs() < 1
}
