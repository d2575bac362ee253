// How the roll shares a small window with the rest of the page.
import shading { Vec2, vec2 }
import test_tabs { BrowserTab, css, role, wait }
import ../testing/pages { open_swamp }
import ../testing/pointing { can_grip_at, finger_down_at, finger_move_to, tap_at }
import ../testing/reading { chosen_rows, has_card, row_names }

with test_tabs

// The roll is open and a fish is followed.
fn open_on_phone() -> BrowserTab {
  tab = open_swamp(size: (360, 740), after: 30s, is_touch: true)
  tab.click("Pause")
  tab.tap(role(:button, "Roll of the companies"))
  tap_at(tab, vec2(0, 30))
  expect has_card(tab)
  tab
}

// The middle of a row, in pixels below the top of the list.
fn depth_of(tab: BrowserTab, row: Int) -> F64 {
  box = tab.bounding_box(css(".roll li:nth-child({row + 1})"))
  box.y + box.height / 2 - tab.bounding_box(css(".roll ul")).y
}

test "on a phone, every row can be chosen by touch and by keyboard, and the swamp feels none of it" {
  set_time_limit(240s)
  tab = open_on_phone()
  list = css(".roll ul")
  (names, card) = (row_names(tab), tab.texts(css(".fish-card")))
  height = tab.bounding_box(list).height
  expect depth_of(tab, names.size - 1) > height

  // A finger scrolls the list, and then touches the row's strip.
  for row, name in names {
    if depth_of(tab, row) > height - 10 {
      tab.finger_down(list, 150, 130)
      tab.finger_move(list, 150, 30)
      tab.finger_up()
    }

    tab.finger_down(list, 280, depth_of(tab, row))
    expect tab.count(css(".gripping")) == 0
    tab.finger_up()
    expect chosen_rows(tab) == [name]
  }

  tab.finger_down(css(".roll header"), 130, 10)
  expect tab.count(css(".gripping")) == 0
  tab.finger_up()

  tab.focus("How it works")
  for row, name in names {
    tab.press("tab")
    tab.press("space")
    expect chosen_rows(tab) == [name] and 0 < depth_of(tab, row) < height
  }

  expect tab.texts(css(".fish-card")) == card
}

test "on a phone, the heron can be dragged while the roll is open" {
  set_time_limit(240s)
  tab = open_on_phone()
  tab.click("Play")

  // This is as high as the heron's head, which can be gripped for 9 units to each side.
  var heron: Vec2? = none
  for x in -36..36 by 2 {
    if can_grip_at(tab, vec2(F32(x), -29)) { heron = vec2(F32(x) - 8, -29) }
  }

  from = heron else panic("the heron is out of reach")
  to = vec2(if from.x < 0 { 23 } else { -23 }, -29)
  finger_down_at(tab, from)

  // The finger ends up over the roll.
  finger_move_to(tab, vec2(to.x, -42))
  wait(2s)
  tab.finger_up()
  expect can_grip_at(tab, to) and not can_grip_at(tab, from)
}

test "in any window, the roll leaves the controls, the card and the water uncovered" {
  set_time_limit(240s)
  tab = open_on_phone()
  for (width, height) in [(360, 740), (360, 560), (559, 800), (560, 320), (640, 360), (1280, 720)] {
    tab.resize(width, height)
    [roll, card, controls, readings] = [".roll", ".fish-card", ".controls", ".readings"].map(
      part => tab.bounding_box(css(part))
    ) else panic("a part is missing")
    expect not roll.overlaps(card) and not roll.overlaps(controls) and not card.overlaps(controls)
    expect [roll, card, controls, readings].all(
      box => 0 <= box.x and box.x + box.width <= F64(width)
    )

    // The surface is never above two fifths of the way down.
    expect roll.y + roll.height < F64(height) * 0.4
    expect not tab.overflows_horizontally(css(".roll, .roll li, .fish-card, .controls"))
    expect tab.bounding_box("Water temperature").width > 60
  }
}
