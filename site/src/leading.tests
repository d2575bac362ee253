// Leading a fish, on the page.
import shading { Vec2, vec2 }
import test_tabs { css, open_tab, wait }
import ./life/fish { Fish }
import ./testing/pages { find_fish, open_swamp, pass_frames, twin }
import ./testing/pointing {
  can_grip_at, click_at, color_at, finger_down_at, finger_move_to, hold_key, point_at, press_arrows,
  press_at, tap_at,
}
import ./testing/reading { air_on_card, brightness, has_card, is_collared, plight_on_card }
import ./testing/swamps { run_for }

with test_tabs

// A fish that's resting in deep water, with air for a quarter of a minute before it's nearly due.
fn is_fresh(fish: Fish) -> Bool {
  lung = fish.diver.lung
  lung.air - lung.joining_level() > 13_500 and 20 < fish.at().y < 40 and fish.at().x.abs() < 30
}

test "a fish that's dragged says that it's following, and swims to the pointer" {
  set_time_limit(240s)
  tab = open_swamp()
  chosen = find_fish(twin(), is_fresh)
  pointer = chosen.seen_at() + vec2(30, 0)
  press_at(tab, chosen.seen_at())
  expect plight_on_card(tab) == "Resting, with air to spare"
  point_at(tab, pointer)
  expect plight_on_card(tab) == "Following your lead" and tab.count(css(".gripping")) == 1

  pass_frames(tab, 20)
  expect is_collared(tab, pointer) and air_on_card(tab) == chosen.diver.lung.air - 4_500
  tab.pointer_up()
  expect plight_on_card(tab) == "Resting, with air to spare" and tab.count(css(".gripping")) == 0
}

test "a press that moves two units leads nothing, and nor does a drag from empty water" {
  set_time_limit(240s)
  tab = open_swamp()
  var swamp = twin()
  chosen = find_fish(swamp, is_fresh)
  press_at(tab, chosen.seen_at())
  point_at(tab, chosen.seen_at() + vec2(2, 0))
  wait(5s)
  expect plight_on_card(tab) == "Resting, with air to spare"
  tab.pointer_up()

  pass_frames(tab, 1)
  run_for(edit swamp, 5250ms)
  expect is_collared(tab, find_fish(swamp, fish => fish.quirk == chosen.quirk).seen_at())

  press_at(tab, empty_water(swamp.school.fish))
  for fish in swamp.school.fish[..5] { point_at(tab, fish.seen_at()) }
  expect tab.count(css(".fish-card, .gripping")) == 0
}

fn empty_water(all: [Fish]) -> Vec2 {
  row = List.filled_by(30, k => vec2(F32(k) * 5 - 75, 10))
  row.first_where(at => all.all(fish => (fish.seen_at() - at).length() > 9)) else panic("it's full")
}

test "the ring leads a fish while Space is held and it has the focus" {
  set_time_limit(240s)
  tabs_away = each(false, true)
  tab = open_swamp()
  at = find_fish(twin(), is_fresh).seen_at().map(length => (length / 2).round() * 2)
  tab.press("tab")
  press_arrows(tab, at)
  tab.key_down("space")
  tab.press("right")
  expect has_card(tab) and plight_on_card(tab) != "Following your lead"
  hold_key(tab, "right", 8)
  tab.key_repeat("space")
  pass_frames(tab, 12)
  expect plight_on_card(tab) == "Following your lead" and is_collared(tab, at + vec2(20, 0))

  if tabs_away { tab.press("tab") } else { tab.key_up("space") }
  expect has_card(tab) and plight_on_card(tab) != "Following your lead"
}

test "a second finger can't take a led fish or choose another, nor scare it off with the heron" {
  set_time_limit(240s)
  tab = open_swamp()
  (chosen, pointer) = (find_fish(twin(), is_fresh), vec2(-20, 25))
  finger_down_at(tab, chosen.seen_at())
  finger_move_to(tab, pointer)
  other = find_fish(twin(), fish => fish.at().x > 40 and 20 < fish.at().y < 35)
  for at in [other.seen_at(), empty_water(twin().school.fish)] {
    finger_down_at(tab, at, finger: 2)
    finger_move_to(tab, at + vec2(0, 10), finger: 2)
    tab.finger_up(finger: 2)
    expect plight_on_card(tab) == "Following your lead"
      and air_on_card(tab) == chosen.diver.lung.air
  }

  finger_down_at(tab, vec2(12, -16), finger: 2)
  finger_move_to(tab, vec2(-20, -16), finger: 2)
  pass_frames(tab, 20)
  expect is_collared(tab, pointer) and can_grip_at(tab, vec2(-20, -16))
}

test "a fish that's dragged into the trees waits for play, and then stops under the waterline" {
  set_time_limit(240s)
  tab = open_swamp()
  chosen = find_fish(twin(), is_fresh)
  tab.click("Pause")
  press_at(tab, chosen.seen_at())
  for at in [vec2(12, -1), vec2(12, -16), vec2(30, -20)] { point_at(tab, at) }
  pass_frames(tab, 8)
  expect plight_on_card(tab) == "Following your lead" and is_collared(tab, chosen.seen_at())

  tab.press("p")
  pass_frames(tab, 20)
  expect is_collared(tab, vec2(30, 7))

  tab.press_in("Start again with new fish", "enter")
  point_at(tab, vec2(0, 30))
  expect tab.count(css(".fish-card, .gripping")) == 0
}

// A test's pointer can't leave the window, so press/leading.tests has those cases.
test "a fish that's led to the window's edge stays in view, and closing its card ends the leading" {
  set_time_limit(240s)
  tab = open_swamp()
  press_at(tab, find_fish(twin(), is_fresh).seen_at())
  point_at(tab, vec2(79.75, 20))
  pass_frames(tab, 32)
  expect [vec2(74.6, 20), vec2(78, 23.4)].all(at => brightness(color_at(tab, at)) > 400)

  tab.press_in("Stop following", "enter")
  point_at(tab, vec2(0, 30))
  expect tab.count(css(".fish-card, .gripping")) == 0
}

test "a led fish's card says when it has to go up for air, and when it's following again" {
  set_time_limit(240s)
  tab = open_swamp()
  chosen = find_fish(twin(), fish => 6_000 < fish.diver.lung.air < 8_000 and 20 < fish.at().y < 40)
  press_at(tab, chosen.seen_at())
  point_at(tab, vec2(-50, 30))
  var said = List<Text>()
  for _ in 0..40 {
    if said.last() != plight_on_card(tab) { said.push(plight_on_card(tab)) }
    wait(250ms)
  }

  expect said == [
    "Following your lead",
    "At its reserve, and going up regardless",
    "Gulping",
    "Following your lead",
  ]
}

test "a faint thread joins a led fish to the pointer, in the water and above it, until it's let go" {
  set_time_limit(240s)
  tab = open_swamp()
  tab.click("Pause")
  start = find_fish(twin(), is_fresh).seen_at()
  pointer = vec2(start.x, -16)
  samples =
    [12, 9, -14].map(y => vec2(start.x, F32(y))) + [pointer - vec2(0, 2), start + vec2(3, -9)]
  press_at(tab, start)
  pass_frames(tab, 1)
  before = samples.map(at => brightness(color_at(tab, at)))

  point_at(tab, pointer)
  pass_frames(tab, 1)
  gains = List.filled_by(5, k => brightness(color_at(tab, samples[k])) - before[k])
  expect gains[..3].all(gain => 20 < gain < 300) and gains[3..].all(gain => gain < 10)

  tab.pointer_up()
  pass_frames(tab, 1)
  expect samples.map(at => brightness(color_at(tab, at))) == before
  expect has_card(tab)
}

test "the hint and the help mention leading" {
  tab = open_tab("/")
  expect tab.has_text(css(".bar header"), "Drag a fish to lead it.")
  tab.click("How it works")
  expect tab.has_text(css(".help"), "drag it to lead it")
}

test "a click or a tap in the swamp takes the focus from the ring, which lets go" {
  set_time_limit(240s)
  is_tap = each(false, true)
  tab = open_swamp()
  tab.press("tab")
  press_arrows(tab, find_fish(twin(), is_fresh).seen_at())
  tab.key_down("space")
  hold_key(tab, "right", 4)
  expect plight_on_card(tab) == "Following your lead" and tab.is_focused(css(".marker"))

  if is_tap { tap_at(tab, vec2(-70, 10)) } else { click_at(tab, vec2(-70, 10)) }
  expect plight_on_card(tab) == "Resting, with air to spare" and not tab.is_focused(css(".marker"))
}
