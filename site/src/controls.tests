// The slider, the buttons, the readings and the shortcuts.
import shading { vec2 }
import test_tabs { css, open_tab, wait }
import ./testing/pages { open_swamp, pass_frames, run_until, twin }
import ./testing/pointing { can_grip_at, color_at, hold_key }

with test_tabs

test "the slider and the keys warm the water within its limits, and warm water loses its blue" {
  set_time_limit(240s)
  tab = open_swamp(is_drawn: true)
  expect tab.texts(css("output")) == ["27 °C"]
  tab.type("Water temperature", "20")
  tab.press("s")
  pass_frames(tab, 1)
  cool = color_at(tab, vec2(77, 10))
  expect tab.texts(css("output")) == ["20 °C"] and cool.b > cool.r + 20

  tab.type("Water temperature", "35")
  for _ in 0..2 { tab.press("w") }
  pass_frames(tab, 1)
  warm = color_at(tab, vec2(77, 10))
  expect tab.texts(css("output")) == ["36 °C"] and warm.r > warm.b + 20
}

test "the readings follow the swamp, hold still in a pause, and start again with new fish" {
  set_time_limit(240s)
  tab = open_swamp(is_drawn: true)
  var swamp = twin()
  run_until(tab, edit swamp, now => now.tally.together.taken > 0 and now.tally.alone.gulps > 1)
  (together, alone) = (swamp.tally.together, swamp.tally.alone)
  shown = [
    "{swamp.school.census().company_count()}",
    "{together.taken} caught in {together.gulps.with_commas()} gulps",
    "{alone.taken} caught in {alone.gulps} gulps",
  ]
  expect tab.texts(css(".readings dt")) == ["Companies", "Together", "Alone"]
  expect tab.texts(css(".readings dd")) == shown

  tab.click("Pause")
  pass_frames(tab, 60)
  expect tab.is_visible("Play") and tab.texts(css(".readings dd")) == shown
  tab.click("Start again with new fish")
  expect tab.texts(css(".readings dd")) != shown
}

test "the help explains the lungs and the roll, and lists the keys" {
  tab = open_tab("/")
  tab.click("How it works")
  expect tab.is_visible("It's at its reserve, and goes up whatever the danger.")
  expect tab.is_visible("Choose a row to follow its fish, and choose it again to let go.")
  expect tab.is_visible("Move the heron left") and tab.is_visible("Open or close the roll")
  tab.click("Back to the swamp")
  expect not tab.is_visible("Move the heron left")
}

test "a key that's held down pauses just once, but goes on warming the water" {
  tab = open_tab("/")
  hold_key(tab, "p", 3)
  hold_key(tab, "w", 3)
  expect tab.is_visible("Play") and tab.texts(css("output")) == ["31 °C"]
}

test "a key that's held down floats just one leaf" {
  set_time_limit(240s)
  tab = open_swamp()
  hold_key(tab, "l", 10)
  wait(6s)

  // With the leaf that was there at first, that makes two, each 15 to 18 units across.
  surface = List.filled_by(40, k => vec2(F32(k) * 4 - 78, 2))
  expect 6 <= surface.count(at => can_grip_at(tab, at)) <= 10
}
