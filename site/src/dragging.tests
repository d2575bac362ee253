// Holding and dragging the heron and the leaves, by the mouse and by fingers.
import shading { vec2 }
import test_tabs { css, wait }
import ./testing/pages { open_swamp, pass_frames, twin }
import ./testing/pointing {
  can_grip_at, click_at, color_at, finger_down_at, finger_move_to, middle_of_grip, pixel, point_at,
  press_at, tap_at,
}
import ./testing/reading { brightness, is_leaf_green, is_slate }

with test_tabs

test "a press floats a leaf, which can be picked up again and dragged" {
  set_time_limit(240s)
  tab = open_swamp(is_drawn: true)
  click_at(tab, vec2(50, -8))
  point_at(tab, vec2(0, 20))
  pass_frames(tab, 3)
  expect is_leaf_green(color_at(tab, vec2(54, -1)))

  press_at(tab, vec2(54, -1))
  point_at(tab, vec2(-16, 10))
  pass_frames(tab, 1)
  expect is_leaf_green(color_at(tab, vec2(-25, -1)))
  expect not is_leaf_green(color_at(tab, vec2(54, -1)))
}

test "the heron follows a drag with its wings open, and folds them when it's let go" {
  set_time_limit(240s)
  tab = open_swamp(is_drawn: true)
  press_at(tab, vec2(twin().heron.x, -16))
  point_at(tab, vec2(-46, -16))
  pass_frames(tab, 8)
  behind_its_neck = vec2(-42, -24)
  expect is_slate(color_at(tab, vec2(-46, -16)))
    and brightness(color_at(tab, behind_its_neck)) < 450

  tab.pointer_up()
  pass_frames(tab, 6)
  expect is_slate(color_at(tab, vec2(-46, -16)))
    and brightness(color_at(tab, behind_its_neck)) > 450
}

test "another pointer doesn't drag off the leaf that a finger is holding" {
  set_time_limit(240s)
  tab = open_swamp(is_drawn: true)
  tab.set_gpu_drawing(false)
  finger_down_at(tab, vec2(50, -2))
  point_at(tab, vec2(-20, 0))
  pass_frames(tab, 3)
  expect is_leaf_green(color_at(tab, vec2(54, -1)))
}

test "a finger that held a leaf doesn't drag off the new swamp's leaf after starting again" {
  set_time_limit(240s)
  tab = open_swamp(is_drawn: true)
  tab.set_gpu_drawing(false)
  press_at(tab, vec2(-49, -1))
  tab.press_in("Start again with new fish", "enter")
  point_at(tab, vec2(50, -1))
  pass_frames(tab, 1)
  expect is_leaf_green(color_at(tab, vec2(-45, -1)))
  expect not is_leaf_green(color_at(tab, vec2(54, -1)))
}

test "a new swamp is as it was at first, whatever the viewer was in the middle of" {
  set_time_limit(240s)
  tab = open_swamp()

  // These are the heron, a leaf, open water and a fish.
  for at in [vec2(12, -16), vec2(-49, -1), vec2(50, -1), vec2(0, 30)] {
    press_at(tab, at)
    expect tab.count(css(".gripping, .fish-card")) == 1
    tab.press_in("Start again with new fish", "enter")
    point_at(tab, vec2(-20, -1))
    wait(500ms)
    expect tab.count(css(".gripping, .fish-card")) == 0

    tab.pointer_up()
    expect can_grip_at(tab, vec2(12, -16)) and can_grip_at(tab, vec2(-49, -1))
    expect not can_grip_at(tab, vec2(-20, -1)) and not can_grip_at(tab, vec2(50, -1))
  }
}

test "one finger keeps hold of the heron while another floats a leaf" {
  set_time_limit(240s)
  tab = open_swamp()
  finger_down_at(tab, vec2(12, -16))
  tap_at(tab, vec2(50, -2), finger: 2)
  finger_move_to(tab, vec2(-20, -16))
  wait(2s)
  expect can_grip_at(tab, vec2(50, -1))
  expect can_grip_at(tab, vec2(-20, -16)) and not can_grip_at(tab, vec2(12, -16))
}

// Nothing else can take the heron from a finger, so the page mustn't miss the end of a touch.
test "a finger lets go when it lifts behind the help, or its touch is interrupted" {
  set_time_limit(240s)
  is_interrupted = each(false, true)
  tab = open_swamp()
  finger_down_at(tab, vec2(12, -16))
  tab.press("?")
  expect tab.count(css(".gripping")) == 1
  if is_interrupted { tab.cancel_touch() } else { tab.finger_up() }
  expect tab.count(css(".gripping")) == 0
}

test "a leaf that's floated in a pause stays a bud, and opens in play" {
  set_time_limit(240s)
  tab = open_swamp()
  tab.click("Pause")
  click_at(tab, vec2(50, -1))
  wait(1s)
  expect can_grip_at(tab, vec2(50, -1)) and not can_grip_at(tab, vec2(54, -1))
  tab.click("Play")
  wait(1s)
  expect can_grip_at(tab, vec2(54, -1))
}

test "a heron that's dragged in a pause stays where it is, and goes there in play" {
  set_time_limit(240s)
  tab = open_swamp()
  tab.click("Pause")
  start = middle_of_grip(tab, 330, 430, 104)
  expect (start - 380).abs() <= 4
  press_at(tab, pixel(tab, 368, 104))
  point_at(tab, pixel(tab, 520, 104))
  tab.pointer_up()
  wait(3s)
  expect middle_of_grip(tab, 330, 430, 104) == start

  tab.click("Play")
  wait(3s)
  expect (middle_of_grip(tab, 480, 580, 104) - 532).abs() <= 4
}
