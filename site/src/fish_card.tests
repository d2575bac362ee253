// Following a fish, and what its card says.
import shading { vec2 }
import test_tabs { BrowserTab, css, wait }
import ./draw/fish_art { part_in_view }
import ./life/fish { Fish }
import ./life/swamp { Swamp }
import ./testing/pages { find_fish, open_swamp, pass_frames, run_until, twin }
import ./testing/pointing { click_at, color_at, press_at }
import ./testing/reading { air_on_card, brightness }

with test_tabs

test "a fish that's touched is ringed, and its card follows it through a breath" {
  set_time_limit(400s)
  tab = open_swamp(is_drawn: true)
  var swamp = twin()
  index = swamp.school.fish.find_where(fish => 10 < fish.at().y < 30) else panic("none is there")
  click_at(tab, swamp.school.fish[index].seen_at())

  run_until(tab, edit swamp, now => not now.school.fish[index].diver.lung.is_nearly_due())
  chosen = swamp.school.fish[index]
  (air, capacity) = (chosen.diver.lung.air, chosen.diver.lung.capacity)
  expect tab.is_visible("Resting, with air to spare")
  expect tab.is_visible("Air: {air.with_commas()} of {capacity.with_commas()}")
  expect brightness(color_at(tab, chosen.seen_at() + vec2(0, 3.4))) > 400

  run_until(tab, edit swamp, now => now.school.fish[index].diver.lung.is_nearly_due())
  expect tab.is_visible("Nearly due, and watching for a rise")
  run_until(tab, edit swamp, now => now.school.fish[index].diver.course == :joining)
  expect tab.is_visible("Going up early, with the crowd")
  tab.click("Stop following")
  expect not tab.is_visible("Going up early, with the crowd")
}

// These two use the twin only to find a fish, so a mistake that it shares can't hide in them.
test "the slider sets how fast a followed fish uses its air, and new fish get the same water" {
  set_time_limit(240s)
  tab = open_swamp(is_drawn: true)
  follow(tab, fish => fish.diver.lung.air > 30_000)

  // A frame is 15 ticks, and each costs 24 at 36 °C and 8 at 20 °C.
  for (degrees, cost) in [(36, 360), (20, 120)] {
    tab.type("Water temperature", "{degrees}")
    before = air_on_card(tab)
    pass_frames(tab, 1)
    expect air_on_card(tab) == before - cost
  }

  tab.click("Start again with new fish")
  expect tab.texts(css("output")) == ["20 °C"] and tab.count(css(".fish-card")) == 0
}

test "a fish that's nearly due is held down by the heron's wings, until it's at its reserve" {
  set_time_limit(240s)
  tab = open_swamp(is_drawn: true)
  heron_x = twin().heron.x
  follow(tab, fish => (fish.at().x - heron_x).abs() < 5 and 6_000 < fish.diver.lung.air < 8_000)
  press_at(tab, vec2(heron_x, -16))
  tab.set_gpu_drawing(false)
  wait(250ms)
  while air_on_card(tab) > 5_000 {
    expect tab.texts(css(".fish-card p")) == ["Nearly due, but too frightened to join"]
    wait(250ms)
  }

  expect tab.texts(css(".fish-card p")) == ["At its reserve, and going up regardless"]
  expect tab.count(css(".gauge.reserve")) == 1
}

// Touches a resting fish in deep water.
fn follow(tab: BrowserTab, is_wanted: fn(Fish) -> Bool) {
  swamp = twin()
  found = find_fish(
    swamp,
    fish => fish.diver.course == :waiting and 15 < fish.at().y < 40 and is_wanted(fish),
  )
  click_at(tab, part_in_view(found, swamp.school.fish))
}

test "the card goes when its fish is eaten, and the page says so" {
  set_time_limit(400s)
  tab = open_swamp(is_drawn: true)
  var swamp = twin()
  prey = next_catch(swamp)
  click_at(tab, swamp.school.fish[prey].seen_at())

  run_until(tab, edit swamp, now => now.school.fish[prey].diver.course == :gulping)
  expect tab.texts(css(".fish-card p")) == ["Gulping"]
  expect tab.texts(css(".news p")).is_empty()
  run_until(tab, edit swamp, now => now.heron.act == :swallowing and now.heron.prey.index == prey)
  expect tab.count(css(".fish-card")) == 0
  expect tab.texts(css(".news[role=status] p")) == ["Your fish was caught"]
}

// The index of the next fish to be caught, of those that are now well below the surface.
fn next_catch(swamp: Swamp) -> Int {
  var later = copy swamp
  loop {
    later.tick()
    prey = later.heron.prey.index
    if later.heron.act == :swallowing and swamp.school.fish[prey].at().y > 20 { return prey }
  }
}
