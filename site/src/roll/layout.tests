// How the roll shares a small window with the rest of the page.
import shading { vec2 }
import test_tabs { BrowserTab, becomes_true, css, role, wait }
import ../testing/pages { open_swamp }
import ../testing/pointing { press_arrows }
import ../testing/reading { air_on_card, chosen_rows, has_card, row_names }

with test_tabs

// The roll is open and a fish is followed. A unit is 4.74 pixels, and the surface is at 347.
fn open_on_phone() -> BrowserTab {
  tab = open_swamp(size: (360, 740), after: 30s, is_touch: true)
  tab.click("Pause")
  tab.tap(role(:button, "Roll of the companies"))
  tab.finger_down(css("canvas"), 180, 490)
  tab.finger_up()
  expect has_card(tab)
  tab
}

// The middle of a row, in pixels below the top of the list.
fn depth_of(tab: BrowserTab, row: Int) -> F64 {
  box = tab.bounding_box(css(".roll li:nth-child({row + 1})"))
  box.y + box.height / 2 - tab.bounding_box(css(".roll ul")).y
}

test "on a phone, every row can be chosen by touch and by keyboard, and the swamp feels none of it" {
  set_time_limit(240s)
  tab = open_on_phone()
  list = css(".roll ul")
  (names, card) = (row_names(tab), tab.texts(css(".fish-card")))
  height = tab.bounding_box(list).height
  expect depth_of(tab, names.size - 1) > height

  // A finger scrolls the list, and then touches the row's strip.
  for row, name in names {
    if depth_of(tab, row) > height - 10 {
      tab.finger_down(list, 150, 130)
      tab.finger_move(list, 150, 30)
      tab.finger_up()
    }

    tab.finger_down(list, 280, depth_of(tab, row))
    expect tab.count(css(".gripping")) == 0
    tab.finger_up()
    expect chosen_rows(tab) == [name]
  }

  tab.finger_down(css(".roll header"), 130, 10)
  expect tab.count(css(".gripping")) == 0
  tab.finger_up()

  tab.focus("How it works")
  for row, name in names {
    tab.press("tab")
    tab.press("space")
    expect chosen_rows(tab) == [name] and 0 < depth_of(tab, row) < height
  }

  expect tab.texts(css(".fish-card")) == card
}

test "on a phone, the heron can be dragged while the roll is open" {
  set_time_limit(240s)
  tab = open_on_phone()
  tab.click("Play")
  var heron: F64? = none
  for x in 10..350 by 10 {
    if is_grippable(tab, F64(x)) { heron = F64(x) - 40 }
  }

  from = heron else panic("the heron is out of reach")
  to = if from < 180 { 290.0 } else { 70.0 }
  tab.finger_down(css("canvas"), from, 210)
  tab.finger_move(css("canvas"), to, 150)
  wait(2s)
  tab.finger_up()
  expect is_grippable(tab, to) and not is_grippable(tab, from)
}

// This is as high as the heron's head.
fn is_grippable(tab: BrowserTab, x: F64) -> Bool {
  tab.point_at(css("canvas"), x, 210)
  tab.count(css(".can-grip")) == 1
}

test "in any window, the roll leaves the controls, the card and the water uncovered" {
  set_time_limit(240s)
  tab = open_on_phone()
  for (width, height) in [(360, 740), (360, 560), (559, 800), (560, 320), (640, 360), (1280, 720)] {
    tab.resize(width, height)
    [roll, card, controls, readings] = [".roll", ".fish-card", ".controls", ".readings"].map(
      part => tab.bounding_box(css(part))
    ) else panic("a part is missing")
    expect not roll.overlaps(card) and not roll.overlaps(controls) and not card.overlaps(controls)
    expect [roll, card, controls, readings].all(
      box => 0 <= box.x and box.x + box.width <= F64(width)
    )

    // The surface is never above two fifths of the way down.
    expect roll.y + roll.height < F64(height) * 0.4
    expect not tab.overflows_horizontally(css(".roll, .roll li, .fish-card, .controls"))
    expect tab.bounding_box("Water temperature").width > 60
  }
}

// The heron ends up 72 units to the left of where it began, over the first leaf or next to it.
fn hide_heron(width: Int, height: Int) -> BrowserTab {
  tab = open_swamp(size: (width, height), after: 4s)
  tab.press("c")
  wait(250ms)
  expect tab.count(css(".heron-handle")) == 0
  for _ in 0..6 {
    tab.press("a")
    wait(500ms)
  }

  wait(1s)
  tab
}

fn middle_of_handle(tab: BrowserTab) -> (F64, F64) {
  box = tab.bounding_box(css(".heron-handle"))
  (box.x + box.width / 2, box.y + box.height / 2)
}

fn can_grip(tab: BrowserTab, x: F64, y: F64) -> Bool {
  tab.point_at(css("canvas"), x, y)
  tab.count(css(".can-grip")) == 1
}

test "a heron that's behind the roll has a handle below it, which drags it out and nothing else" {
  set_time_limit(240s)
  (width, height) = each((1280, 720), (740, 360))
  tab = hide_heron(width, height)
  (unit, roll) = (F64(height) / 104, tab.bounding_box(css(".roll")))
  (x, y) = middle_of_handle(tab)
  expect roll.x < x < roll.x + roll.width and y > roll.y + roll.height + 12
  expect tab.bounding_box(css(".heron-handle")).width >= 24

  // The handle is under the heron's body, which is 25 units from the top.
  tab.press("c")
  wait(250ms)
  expect tab.count(css(".heron-handle")) == 0
  expect [-8, 8, -10, 10].map(by => can_grip(tab, x + F64(by) * unit, 25 * unit))
    == [true, true, false, false]
  tab.press("c")
  wait(250ms)

  // The drag passes over the roll's rows.
  to = roll.x + roll.width + 30 * unit
  expect can_grip(tab, x, y)
  tab.pointer_down()
  tab.point_at(css("canvas"), x + 20, roll.y + roll.height - 20)
  tab.point_at(css("canvas"), to, y)
  wait(3s)
  tab.pointer_up()
  expect can_grip(tab, to, 25 * unit) and not can_grip(tab, to, y)
  expect tab.count(css(".heron-handle, .gripping, .roll [aria-pressed=true]")) == 0

  // The first leaf is where it was.
  expect can_grip(tab, F64(width) * 0.19, y)
}

test "a press on the lowest part of the handle drags the heron, and picks no fish" {
  set_time_limit(240s)
  (width, height) = each((1280, 720), (740, 360))
  tab = hide_heron(width, height)
  (x, y) = middle_of_handle(tab)

  // The handle is round, and its box is that of a square on its corner.
  lowest = y + tab.bounding_box(css(".heron-handle")).height / 8.0.sqrt() - 0.5
  tab.point_at(css("canvas"), x, lowest)
  tab.pointer_down()
  tab.point_at(css("canvas"), x + 40, lowest)
  wait(2s)
  expect (middle_of_handle(tab).0 - x - 40).abs() < 1 and tab.count(css(".fish-card")) == 0
}

test "a fish that waits under the handle can be picked where it shows" {
  set_time_limit(240s)
  tab = hide_heron(1280, 720)
  (x, _) = middle_of_handle(tab)
  (waiting, lowest) = (49.0 * 720 / 104, 47.3 * 720 / 104)
  tab.point_at(css("canvas"), x, 500)
  tab.pointer_down()
  tab.point_at(css("canvas"), x, 100)
  expect becomes_true(
    20s,
    () => tab.is_visible("Following your lead") and air_on_card(tab) > 12_000,
  )
  wait(4s)
  tab.press("p")
  tab.pointer_up()
  air = air_on_card(tab)
  tab.click("Stop following")

  expect can_grip(tab, x, lowest) and not can_grip(tab, x, waiting - 1)
  tab.pointer_down()
  expect air_on_card(tab) == air
}

test "the keyboard's ring can drag the heron by its handle too" {
  set_time_limit(240s)
  tab = hide_heron(640, 416)
  (x, _) = middle_of_handle(tab)
  tab.focus(css(".marker"))
  press_arrows(tab, vec2(F32(x - 320) / 4, 2))
  tab.key_down("space")
  press_arrows(tab, vec2(10, 0))
  wait(2s)
  expect (middle_of_handle(tab).0 - x - 40).abs() < 1
}
