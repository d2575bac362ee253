// How the roll shares a small window with the rest of the page.
import shading { Vec2, vec2 }
import test_tabs { BrowserTab, becomes_true, css, role, wait }
import ../testing/pages { open_swamp }
import ../testing/pointing {
  can_grip_at, finger_down_at, finger_move_to, middle_of, pixel, point_at, press_arrows, press_at,
  tap_at,
}
import ../testing/reading { air_on_card, chosen_rows, has_card, row_names }

with test_tabs

// The roll is open and a fish is followed.
fn open_on_phone() -> BrowserTab {
  tab = open_swamp(size: (360, 740), after: 30s, is_touch: true)
  tab.click("Pause")
  tab.tap(role(:button, "Roll of the companies"))
  tap_at(tab, vec2(0, 30))
  expect has_card(tab)
  tab
}

// The middle of a row, in pixels below the top of the list.
fn depth_of(tab: BrowserTab, row: Int) -> F64 {
  box = tab.bounding_box(css(".roll li:nth-child({row + 1})"))
  box.y + box.height / 2 - tab.bounding_box(css(".roll ul")).y
}

test "on a phone, every row can be chosen by touch and by keyboard, and the swamp feels none of it" {
  set_time_limit(240s)
  tab = open_on_phone()
  list = css(".roll ul")
  (names, card) = (row_names(tab), tab.texts(css(".fish-card")))
  height = tab.bounding_box(list).height
  expect depth_of(tab, names.size - 1) > height

  // A finger scrolls the list, and then touches the row's strip.
  for row, name in names {
    if depth_of(tab, row) > height - 10 {
      tab.finger_down(list, 150, 130)
      tab.finger_move(list, 150, 30)
      tab.finger_up()
    }

    tab.finger_down(list, 280, depth_of(tab, row))
    expect tab.count(css(".gripping")) == 0
    tab.finger_up()
    expect chosen_rows(tab) == [name]
  }

  tab.finger_down(css(".roll header"), 130, 10)
  expect tab.count(css(".gripping")) == 0
  tab.finger_up()

  tab.focus("How it works")
  for row, name in names {
    tab.press("tab")
    tab.press("space")
    expect chosen_rows(tab) == [name] and 0 < depth_of(tab, row) < height
  }

  expect tab.texts(css(".fish-card")) == card
}

test "on a phone, the heron can be dragged while the roll is open" {
  set_time_limit(240s)
  tab = open_on_phone()
  tab.click("Play")

  // This is as high as the heron's head, which can be gripped for 9 units to each side.
  var heron: Vec2? = none
  for x in -36..36 by 2 {
    if can_grip_at(tab, vec2(F32(x), -29)) { heron = vec2(F32(x) - 8, -29) }
  }

  from = heron else panic("the heron is out of reach")
  to = vec2(if from.x < 0 { 23 } else { -23 }, -29)
  finger_down_at(tab, from)

  // The finger ends up over the roll.
  finger_move_to(tab, vec2(to.x, -42))
  wait(2s)
  tab.finger_up()
  expect can_grip_at(tab, to) and not can_grip_at(tab, from)
}

test "in any window, the roll leaves the controls, the card and the water uncovered" {
  set_time_limit(240s)
  tab = open_on_phone()
  for (width, height) in [(360, 740), (360, 560), (559, 800), (560, 320), (640, 360), (1280, 720)] {
    tab.resize(width, height)
    [roll, card, controls, readings] = [".roll", ".fish-card", ".controls", ".readings"].map(
      part => tab.bounding_box(css(part))
    ) else panic("a part is missing")
    expect not roll.overlaps(card) and not roll.overlaps(controls) and not card.overlaps(controls)
    expect [roll, card, controls, readings].all(
      box => 0 <= box.x and box.x + box.width <= F64(width)
    )

    // The surface is never above two fifths of the way down.
    expect roll.y + roll.height < F64(height) * 0.4
    expect not tab.overflows_horizontally(css(".roll, .roll li, .fish-card, .controls"))
    expect tab.bounding_box("Water temperature").width > 60
  }
}

// The heron ends up 72 units to the left of where it began, over the first leaf or next to it.
fn hide_heron(width: Int, height: Int) -> BrowserTab {
  tab = open_swamp(size: (width, height), after: 4s)
  tab.press("c")
  wait(250ms)
  expect tab.count(css(".heron-handle")) == 0
  for _ in 0..6 {
    tab.press("a")
    wait(500ms)
  }

  wait(1s)
  tab
}

test "a heron that's behind the roll has a handle below it, which drags it out and nothing else" {
  set_time_limit(240s)
  (width, height) = each((1280, 720), (740, 360))
  tab = hide_heron(width, height)
  roll = tab.bounding_box(css(".roll"))
  (x, y) = middle_of(tab, ".heron-handle")
  expect roll.x < x < roll.x + roll.width and y > roll.y + roll.height + 12
  expect tab.bounding_box(css(".heron-handle")).width >= 24

  // The handle is under the heron's body, which is 17 units above the surface.
  handle = pixel(tab, x, y)
  tab.press("c")
  wait(250ms)
  expect tab.count(css(".heron-handle")) == 0
  expect [-8, 8, -10, 10].map(by => can_grip_at(tab, vec2(handle.x + F32(by), -17)))
    == [true, true, false, false]
  tab.press("c")
  wait(250ms)

  // The drag passes over the roll's rows.
  to = pixel(tab, roll.x + roll.width, y) + vec2(30, 0)
  expect can_grip_at(tab, handle)
  tab.pointer_down()
  point_at(tab, pixel(tab, x + 20, roll.y + roll.height - 20))
  point_at(tab, to)
  wait(3s)
  tab.pointer_up()
  expect can_grip_at(tab, vec2(to.x, -17)) and not can_grip_at(tab, to)
  expect tab.count(css(".heron-handle, .gripping, .roll [aria-pressed=true]")) == 0

  // The first leaf is where it was.
  expect can_grip_at(tab, pixel(tab, F64(width) * 0.19, y))
}

test "a press on the lowest part of the handle drags the heron, and picks no fish" {
  set_time_limit(240s)
  (width, height) = each((1280, 720), (740, 360))
  tab = hide_heron(width, height)
  (x, y) = middle_of(tab, ".heron-handle")

  // The handle is round, and its box is that of a square on its corner.
  lowest = y + tab.bounding_box(css(".heron-handle")).height / 8.0.sqrt() - 0.5
  press_at(tab, pixel(tab, x, lowest))
  point_at(tab, pixel(tab, x + 40, lowest))
  wait(2s)
  expect (middle_of(tab, ".heron-handle").0 - x - 40).abs() < 1
    and tab.count(css(".fish-card")) == 0
}

test "a fish that waits under the handle can be picked where it shows" {
  set_time_limit(240s)
  tab = hide_heron(1280, 720)
  (x, _) = middle_of(tab, ".heron-handle")
  press_at(tab, pixel(tab, x, 500))
  point_at(tab, pixel(tab, x, 100))
  expect becomes_true(
    20s,
    () => tab.is_visible("Following your lead") and air_on_card(tab) > 12_000,
  )
  wait(4s)
  tab.press("p")
  tab.pointer_up()
  air = air_on_card(tab)
  tab.click("Stop following")

  // The handle is drawn down to about 5.4 units, and the fish waits at 7.
  across = pixel(tab, x, 0).x
  expect can_grip_at(tab, vec2(across, 5.3)) and not can_grip_at(tab, vec2(across, 6.85))
  tab.pointer_down()
  expect air_on_card(tab) == air
}

test "the keyboard's ring can drag the heron by its handle too" {
  set_time_limit(240s)
  tab = hide_heron(640, 416)
  (x, _) = middle_of(tab, ".heron-handle")
  tab.focus(css(".marker"))
  press_arrows(tab, vec2(pixel(tab, x, 0).x, 2))
  tab.key_down("space")
  press_arrows(tab, vec2(10, 0))
  wait(2s)
  expect (middle_of(tab, ".heron-handle").0 - x - 40).abs() < 1
}
