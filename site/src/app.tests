import shading { Vec2, vec2 }
import test_tabs { BrowserTab, TestColor, css, open_tab, wait }
import ./draw/fish_art { FishArt, part_in_view }
import ./draw/heron_pose { Pose, beak_length }
import ./life/fish { Fish }
import ./life/ripples { Ring }
import ./life/swamp { Swamp }
import ./rules/lung { Lung }
import ./testing/pages { find_fish, open_swamp, pass_frames, run_until, twin }
import ./testing/pointing {
  can_grip_at, click_at, color_at, finger_down_at, finger_move_to, hold_key, middle_of, point_at,
  press_arrows, press_at, tap_at,
}
import ./testing/reading { air_on_card, brightness, has_card, is_bronze, is_leaf_green, is_slate }

with test_tabs

test "a browser with no GPU is told so" {
  tab = open_tab("/")
  expect tab.is_visible("This page needs a browser with WebGPU.")
}

test "bronze fish are drawn where they swim, in green water" {
  set_time_limit(240s)
  tab = open_swamp(is_drawn: true)
  var swamp = twin()
  expect not tab.is_visible("This page needs a browser with WebGPU.")
  run_until(tab, edit swamp, now => now.ticks > 900)

  sample = swamp.school.fish[..20]
  expect sample.count(fish => is_bronze(color_at(tab, fish.seen_at()))) >= 17

  open_water = List
    .filled_by(30, k => vec2(F32(k) * 5 - 75, 14))
    .filter(at => swamp.school.fish.all(fish => (fish.at() - at).length() > 7))
  expect open_water.size > 3
  expect open_water.all(at => color_at(tab, at).g > color_at(tab, at).r)
}

test "the sun shines over dark trees, and the water mirrors both" {
  set_time_limit(240s)
  tab = open_swamp(is_drawn: true)
  row = List.filled_by(80, k => vec2(F32(k) * 2 - 79, -15))
  trunk = row.min_by(at => brightness(color_at(tab, at))) else panic("the row is empty")
  expect brightness(color_at(tab, vec2(-32, -24))) > 700
  expect brightness(color_at(tab, trunk)) < 200
  expect brightness(color_at(tab, vec2(trunk.x, -9))) < 250
  expect brightness(color_at(tab, vec2(-32, -7))) > 400
}

test "a gulp leaves a bright ring, which fades" {
  set_time_limit(240s)
  tab = open_swamp(is_drawn: true)
  var swamp = twin()
  run_until(tab, edit swamp, now => lone_ring(now) is not none)
  ring = lone_ring(swamp) else panic("there's no ring")
  crest = ring.at + vec2(ring.radius() - 0.55, 0)
  lit = brightness(color_at(tab, crest))

  run_until(
    tab,
    edit swamp,
    now => now.rings.all(other => (other.at - crest).length() > other.radius() + 4),
  )
  expect lit > brightness(color_at(tab, crest)) + 40
}

// A fresh ring with no others close to it, and no leaf to hide it.
fn lone_ring(swamp: Swamp) -> Ring? {
  swamp.rings.first_where(
    ring => ring.age < 0.3
      and ring.radius() > 1.8
      and swamp.leaves.all.all(leaf => (leaf.x - ring.at.x).abs() > 15)
      and swamp.rings.count(other => (other.at - ring.at).length() < 10) == 1
  )
}

test "the heron stands on its log, dips its beak where the fish was, and lifts its catch" {
  set_time_limit(240s)
  tab = open_swamp(is_drawn: true)
  var swamp = twin()
  expect is_slate(color_at(tab, vec2(swamp.heron.x, -18)))
  expect not is_slate(color_at(tab, vec2(swamp.heron.x - 14, -18)))

  run_until(tab, edit swamp, now => now.heron.act == :recovering and now.heron.ticks_in_act < 7)
  lunging = Pose(swamp.heron, swamp.seconds())
  tip = lunging.to_swamp(lunging.head() + lunging.aim * beak_length)
  expect (tip - swamp.heron.prey.at).length() < 1
  expect is_bronze(color_at(tab, lunging.to_swamp(lunging.head() + lunging.aim * 2.8)))

  run_until(
    tab,
    edit swamp,
    now => now.heron.act == :swallowing and 50 < now.heron.ticks_in_act < 90,
  )
  holding = Pose(swamp.heron, swamp.seconds())
  dangling = color_at(tab, holding.to_swamp(holding.head() + holding.aim * 5.4) + vec2(0, 0.8))
  expect dangling.r > dangling.b + 60
}

test "a green leaf floats with a pink flower on it, and shades the water below" {
  set_time_limit(240s)
  tab = open_swamp(is_drawn: true)
  expect is_leaf_green(color_at(tab, vec2(-45, -1)))
  expect not is_leaf_green(color_at(tab, vec2(-38, -1)))
  petal = color_at(tab, vec2(-52, -2))
  expect petal.r > petal.g + 40 and petal.b > petal.g
  expect brightness(color_at(tab, vec2(-50, 9))) + 30 < brightness(color_at(tab, vec2(-62, 9)))
}

test "a press floats a leaf, which can be picked up again and dragged" {
  set_time_limit(240s)
  tab = open_swamp(is_drawn: true)
  click_at(tab, vec2(50, -8))
  point_at(tab, vec2(0, 20))
  pass_frames(tab, 3)
  expect is_leaf_green(color_at(tab, vec2(54, -1)))

  press_at(tab, vec2(54, -1))
  point_at(tab, vec2(-16, 10))
  pass_frames(tab, 1)
  expect is_leaf_green(color_at(tab, vec2(-25, -1)))
  expect not is_leaf_green(color_at(tab, vec2(54, -1)))
}

test "the heron follows a drag with its wings open, and folds them when it's let go" {
  set_time_limit(240s)
  tab = open_swamp(is_drawn: true)
  press_at(tab, vec2(twin().heron.x, -16))
  point_at(tab, vec2(-46, -16))
  pass_frames(tab, 8)
  behind_its_neck = vec2(-42, -24)
  expect is_slate(color_at(tab, vec2(-46, -16)))
    and brightness(color_at(tab, behind_its_neck)) < 450

  tab.pointer_up()
  pass_frames(tab, 6)
  expect is_slate(color_at(tab, vec2(-46, -16)))
    and brightness(color_at(tab, behind_its_neck)) > 450
}

test "the slider and the keys warm the water within its limits, and warm water loses its blue" {
  set_time_limit(240s)
  tab = open_swamp(is_drawn: true)
  expect tab.texts(css("output")) == ["27 °C"]
  tab.type("Water temperature", "20")
  tab.press("s")
  pass_frames(tab, 1)
  cool = color_at(tab, vec2(77, 10))
  expect tab.texts(css("output")) == ["20 °C"] and cool.b > cool.r + 20

  tab.type("Water temperature", "35")
  for _ in 0..2 { tab.press("w") }
  pass_frames(tab, 1)
  warm = color_at(tab, vec2(77, 10))
  expect tab.texts(css("output")) == ["36 °C"] and warm.r > warm.b + 20
}

test "the readings follow the swamp, hold still in a pause, and start again with new fish" {
  set_time_limit(240s)
  tab = open_swamp(is_drawn: true)
  var swamp = twin()
  run_until(tab, edit swamp, now => now.tally.together.taken > 0 and now.tally.alone.gulps > 1)
  (together, alone) = (swamp.tally.together, swamp.tally.alone)
  shown = [
    "{swamp.school.census().company_count()}",
    "{together.taken} caught in {together.gulps.with_commas()} gulps",
    "{alone.taken} caught in {alone.gulps} gulps",
  ]
  expect tab.texts(css(".readings dt")) == ["Companies", "Together", "Alone"]
  expect tab.texts(css(".readings dd")) == shown

  tab.click("Pause")
  pass_frames(tab, 60)
  expect tab.is_visible("Play") and tab.texts(css(".readings dd")) == shown
  tab.click("Start again with new fish")
  expect tab.texts(css(".readings dd")) != shown
}

test "keys move the heron and float a leaf, and both are still there after the GPU is lost" {
  set_time_limit(240s)
  tab = open_swamp(is_drawn: true)
  start = twin().heron.x
  surface = List.filled_by(40, k => vec2(F32(k) * 4 - 78, -1))
  covered = surface.count(at => is_leaf_green(color_at(tab, at)))
  tab.press("d")
  tab.press("l")
  tab.set_gpu_drawing(false)
  tab.lose_gpu(missing_for: 1s)
  pass_frames(tab, 20)
  expect is_slate(color_at(tab, vec2(start + 12, -16)))
  expect surface.count(at => is_leaf_green(color_at(tab, at))) >= covered + 2
}

test "the help explains the lungs and the roll, and lists the keys" {
  tab = open_tab("/")
  tab.click("How it works")
  expect tab.is_visible("It's at its reserve, and goes up whatever the danger.")
  expect tab.is_visible("Choose a row to follow its fish, and choose it again to let go.")
  expect tab.is_visible("Move the heron left") and tab.is_visible("Open or close the roll")
  tab.click("Back to the swamp")
  expect not tab.is_visible("Move the heron left")
}

test "a rise leaves pale bubbles in the water" {
  set_time_limit(240s)
  tab = open_swamp(is_drawn: true)
  swamp = twin()
  in_the_clear = swamp.specks.filter(
    speck => speck.radius > 0.3
      and speck.at.y > 8
      and swamp.school.fish.all(fish => (fish.at() - speck.at).length() > 4.5)
  )
  bubble = in_the_clear.first() else panic("there's no bubble")
  beside = bubble.at + vec2(0, 1)
  expect brightness(color_at(tab, bubble.at)) > brightness(color_at(tab, beside)) + 40
}

test "at night the sky is dark blue, and the fish can still be seen" {
  set_time_limit(400s)
  tab = open_swamp(is_drawn: true)
  var swamp = twin()
  run_until(tab, edit swamp, now => now.seconds() > 150)
  sky = color_at(tab, vec2(-70, -22))
  expect brightness(sky) < 250 and sky.b > sky.r
  expect swamp.school.fish[..10].count(fish => is_bronze(color_at(tab, fish.seen_at()))) >= 8
}

test "a fish that's touched is ringed, and its card follows it through a breath" {
  set_time_limit(400s)
  tab = open_swamp(is_drawn: true)
  var swamp = twin()
  index = swamp.school.fish.find_where(fish => 10 < fish.at().y < 30) else panic("none is there")
  click_at(tab, swamp.school.fish[index].seen_at())

  run_until(tab, edit swamp, now => not now.school.fish[index].diver.lung.is_nearly_due())
  chosen = swamp.school.fish[index]
  (air, capacity) = (chosen.diver.lung.air, chosen.diver.lung.capacity)
  expect tab.is_visible("Resting, with air to spare")
  expect tab.is_visible("Air: {air.with_commas()} of {capacity.with_commas()}")
  expect brightness(color_at(tab, chosen.seen_at() + vec2(0, 3.4))) > 400

  run_until(tab, edit swamp, now => now.school.fish[index].diver.lung.is_nearly_due())
  expect tab.is_visible("Nearly due, and watching for a rise")
  run_until(tab, edit swamp, now => now.school.fish[index].diver.course == :joining)
  expect tab.is_visible("Going up early, with the crowd")
  tab.click("Stop following")
  expect not tab.is_visible("Going up early, with the crowd")
}

// These two use the twin only to find a fish, so a mistake that it shares can't hide in them.
test "the slider sets how fast a followed fish uses its air, and new fish get the same water" {
  set_time_limit(240s)
  tab = open_swamp(is_drawn: true)
  follow(tab, fish => fish.diver.lung.air > 30_000)

  // A frame is 15 ticks, and each costs 24 at 36 °C and 8 at 20 °C.
  for (degrees, cost) in [(36, 360), (20, 120)] {
    tab.type("Water temperature", "{degrees}")
    before = air_on_card(tab)
    pass_frames(tab, 1)
    expect air_on_card(tab) == before - cost
  }

  tab.click("Start again with new fish")
  expect tab.texts(css("output")) == ["20 °C"] and tab.count(css(".fish-card")) == 0
}

test "a fish that's nearly due is held down by the heron's wings, until it's at its reserve" {
  set_time_limit(240s)
  tab = open_swamp(is_drawn: true)
  heron_x = twin().heron.x
  follow(tab, fish => (fish.at().x - heron_x).abs() < 5 and 6_000 < fish.diver.lung.air < 8_000)
  press_at(tab, vec2(heron_x, -16))
  tab.set_gpu_drawing(false)
  wait(250ms)
  while air_on_card(tab) > 5_000 {
    expect tab.texts(css(".fish-card p")) == ["Nearly due, but too frightened to join"]
    wait(250ms)
  }

  expect tab.texts(css(".fish-card p")) == ["At its reserve, and going up regardless"]
  expect tab.count(css(".gauge.reserve")) == 1
}

// Touches a resting fish in deep water.
fn follow(tab: BrowserTab, is_wanted: fn(Fish) -> Bool) {
  swamp = twin()
  found = find_fish(
    swamp,
    fish => fish.diver.course == :waiting and 15 < fish.at().y < 40 and is_wanted(fish),
  )
  click_at(tab, part_in_view(found, swamp.school.fish))
}

test "the card goes when its fish is eaten, and the page says so" {
  set_time_limit(400s)
  tab = open_swamp(is_drawn: true)
  var swamp = twin()
  prey = next_catch(swamp)
  click_at(tab, swamp.school.fish[prey].seen_at())

  run_until(tab, edit swamp, now => now.school.fish[prey].diver.course == :gulping)
  expect tab.texts(css(".fish-card p")) == ["Gulping"]
  expect tab.texts(css(".news p")).is_empty()
  run_until(tab, edit swamp, now => now.heron.act == :swallowing and now.heron.prey.index == prey)
  expect tab.count(css(".fish-card")) == 0
  expect tab.texts(css(".news[role=status] p")) == ["Your fish was caught"]
}

// The index of the next fish to be caught, of those that are now well below the surface.
fn next_catch(swamp: Swamp) -> Int {
  var later = copy swamp
  loop {
    later.tick()
    prey = later.heron.prey.index
    if later.heron.act == :swallowing and swamp.school.fish[prey].at().y > 20 { return prey }
  }
}

test "a lung glows green when it's full, pale when it's nearly due, and red at the reserve" {
  set_time_limit(1600s)
  tab = open_swamp(is_drawn: true)
  var swamp = twin()
  tab.resize(640, 416, pixel_ratio: 2.0)
  full = look_at_lung(tab, edit swamp, lung => not lung.is_nearly_due())
  expect full.g > full.r and full.b > 100
  due = look_at_lung(tab, edit swamp, lung => lung.is_nearly_due() and not lung.is_at_reserve())
  expect due.r > 220 and due.g > 200
  spent = look_at_lung(tab, edit swamp, lung => lung.is_at_reserve())
  expect spent.r > 220 and spent.g < 170
}

// Waits for a fish with such a lung to be in clear view.
fn look_at_lung(tab: BrowserTab, edit swamp: Swamp, is_wanted: fn(Lung) -> Bool) -> TestColor {
  run_until(tab, edit swamp, now => in_clear_view(now).any(fish => is_wanted(fish.diver.lung)))
  found = in_clear_view(swamp).first_where(fish => is_wanted(fish.diver.lung)) else panic("it went")
  body = FishArt(found).quad()
  color_at(tab, body.center + body.across * 0.32 + body.down * 0.08)
}

fn in_clear_view(swamp: Swamp) -> List<Fish> {
  near = swamp.school.fish.filter(
    fish => 8 < fish.at().y < 38 and fish.distance() < 0.4 and fish.build() > 0.4
  )
  near.filter(fish => swamp.school.fish.count(other => (other.at() - fish.at()).length() < 3) == 1)
}

test "another pointer doesn't drag off the leaf that a finger is holding" {
  set_time_limit(240s)
  tab = open_swamp(is_drawn: true)
  tab.set_gpu_drawing(false)
  finger_down_at(tab, vec2(50, -2))
  point_at(tab, vec2(-20, 0))
  pass_frames(tab, 3)
  expect is_leaf_green(color_at(tab, vec2(54, -1)))
}

test "a finger that held a leaf doesn't drag off the new swamp's leaf after starting again" {
  set_time_limit(240s)
  tab = open_swamp(is_drawn: true)
  tab.set_gpu_drawing(false)
  press_at(tab, vec2(-49, -1))
  tab.press_in("Start again with new fish", "enter")
  point_at(tab, vec2(50, -1))
  pass_frames(tab, 1)
  expect is_leaf_green(color_at(tab, vec2(-45, -1)))
  expect not is_leaf_green(color_at(tab, vec2(54, -1)))
}

test "a new swamp is as it was at first, whatever the viewer was in the middle of" {
  set_time_limit(240s)
  tab = open_swamp()

  // These are the heron, a leaf, open water and a fish.
  for at in [vec2(12, -16), vec2(-49, -1), vec2(50, -1), vec2(0, 30)] {
    press_at(tab, at)
    expect tab.count(css(".gripping, .fish-card")) == 1
    tab.press_in("Start again with new fish", "enter")
    point_at(tab, vec2(-20, -1))
    wait(500ms)
    expect tab.count(css(".gripping, .fish-card")) == 0

    tab.pointer_up()
    expect can_grip_at(tab, vec2(12, -16)) and can_grip_at(tab, vec2(-49, -1))
    expect not can_grip_at(tab, vec2(-20, -1)) and not can_grip_at(tab, vec2(50, -1))
  }
}

test "one finger keeps hold of the heron while another floats a leaf" {
  set_time_limit(240s)
  tab = open_swamp()
  finger_down_at(tab, vec2(12, -16))
  tap_at(tab, vec2(50, -2), finger: 2)
  finger_move_to(tab, vec2(-20, -16))
  wait(2s)
  expect can_grip_at(tab, vec2(50, -1))
  expect can_grip_at(tab, vec2(-20, -16)) and not can_grip_at(tab, vec2(12, -16))
}

// Nothing else can take the heron from a finger, so the page mustn't miss the end of a touch.
test "a finger lets go when it lifts behind the help, or its touch is interrupted" {
  set_time_limit(240s)
  is_interrupted = each(false, true)
  tab = open_swamp()
  finger_down_at(tab, vec2(12, -16))
  tab.press("?")
  expect tab.count(css(".gripping")) == 1
  if is_interrupted { tab.cancel_touch() } else { tab.finger_up() }
  expect tab.count(css(".gripping")) == 0
}

test "a key that's held down pauses just once, but goes on warming the water" {
  tab = open_tab("/")
  hold_key(tab, "p", 3)
  hold_key(tab, "w", 3)
  expect tab.is_visible("Play") and tab.texts(css("output")) == ["31 °C"]
}

test "a key that's held down floats just one leaf" {
  set_time_limit(240s)
  tab = open_swamp()
  hold_key(tab, "l", 10)
  wait(6s)

  // With the leaf that was there at first, that makes two, each 15 to 18 units across.
  surface = List.filled_by(40, k => vec2(F32(k) * 4 - 78, 2))
  expect 6 <= surface.count(at => can_grip_at(tab, at)) <= 10
}

test "a viewer with only a keyboard can follow a fish, and stop following it" {
  set_time_limit(240s)
  tab = open_swamp()
  tab.press("tab")
  hold_key(tab, "down", 14)
  tab.press("space")
  expect has_card(tab)
  tab.press_in("Stop following", "enter")
  expect tab.count(css(".fish-card")) == 0
}

type Device = mouse | keyboard

// Presses at one place and drags to another, without letting go. Each is on a grid of two units.
fn drag_with(tab: BrowserTab, device: Device, from: Vec2, to: Vec2) {
  match device {
    :mouse => {
      press_at(tab, from)
      point_at(tab, to)
    }
    :keyboard => {
      tab.press("tab")
      press_arrows(tab, from)
      tab.key_down("space")
      tab.key_repeat("space")
      press_arrows(tab, to - from)
    }
  }
}

fn let_go_with(tab: BrowserTab, device: Device) {
  if device == :mouse { tab.pointer_up() } else { tab.key_up("space") }
}

test "the mouse and the keyboard can each hold and drag the heron, a leaf and a new leaf" {
  set_time_limit(240s)
  device = each(Device.all)
  (from, to) = each(
    (vec2(12, -16), vec2(-10, -16)),
    (vec2(-50, 0), vec2(-30, 0)),
    (vec2(-10, 0), vec2(-30, 0)),
  )
  tab = open_swamp()
  drag_with(tab, device, from, to)
  wait(2s)
  expect tab.count(css(".gripping")) == 1
  let_go_with(tab, device)
  expect tab.count(css(".gripping")) == 0
  expect can_grip_at(tab, to - vec2(6, 0)) and can_grip_at(tab, to + vec2(6, 0))
  expect not can_grip_at(tab, from)
}

test "the mouse and the keyboard can each pick out the very fish that's nearest" {
  set_time_limit(240s)
  (device, at) = (each(Device.all), vec2(-10, 30))
  tab = open_swamp()
  nearest = twin().school.fish.min_by(fish => (fish.seen_at() - at).length())
  drag_with(tab, device, at, at)
  expect air_on_card(tab) == nearest?.diver.lung.air
}

test "the keyboard's ring stays in the window, and lets go when the focus leaves it" {
  set_time_limit(240s)
  tab = open_swamp()
  tab.press("tab")
  expect tab.is_visible("The arrow keys move the ring. Space touches, holds and leads.")
  hold_key(tab, "right", 29)
  expect middle_of_ring(tab) == (560, 168)

  tab.resize(304, 416)
  wait(250ms)
  expect middle_of_ring(tab) == (296, 168)
  tab.press("left")
  expect middle_of_ring(tab) == (288, 168)

  tab.key_down("space")
  expect tab.count(css(".gripping")) == 1
  tab.press("tab")
  expect tab.count(css(".gripping")) == 0
}

fn middle_of_ring(tab: BrowserTab) -> (F64, F64) {
  (x, y) = middle_of(tab, ".marker")
  (x.round(), y.round())
}
