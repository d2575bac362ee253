// What the picture shows, on a software GPU.
import shading { vec2 }
import test_tabs { BrowserTab, TestColor }
import ../life/fish { Fish }
import ../life/ripples { Ring }
import ../life/swamp { Swamp }
import ../rules/lung { Lung }
import ../testing/pages { open_swamp, run_until, twin }
import ../testing/pointing { color_at }
import ../testing/reading { brightness, is_bronze, is_leaf_green, is_slate }
import ./fish_art { FishArt }
import ./heron_pose { Pose, beak_length }

with test_tabs

test "bronze fish are drawn where they swim, in green water" {
  set_time_limit(240s)
  tab = open_swamp(is_drawn: true)
  var swamp = twin()
  expect not tab.is_visible("This page needs a browser with WebGPU.")
  run_until(tab, edit swamp, now => now.ticks > 900)

  sample = swamp.school.fish[..20]
  expect sample.count(fish => is_bronze(color_at(tab, fish.seen_at()))) >= 17

  open_water = List
    .filled_by(30, k => vec2(F32(k) * 5 - 75, 14))
    .filter(at => swamp.school.fish.all(fish => (fish.at() - at).length() > 7))
  expect open_water.size > 3
  expect open_water.all(at => color_at(tab, at).g > color_at(tab, at).r)
}

test "the sun shines over dark trees, and the water mirrors both" {
  set_time_limit(240s)
  tab = open_swamp(is_drawn: true)
  row = List.filled_by(80, k => vec2(F32(k) * 2 - 79, -15))
  trunk = row.min_by(at => brightness(color_at(tab, at))) else panic("the row is empty")
  expect brightness(color_at(tab, vec2(-32, -24))) > 700
  expect brightness(color_at(tab, trunk)) < 200
  expect brightness(color_at(tab, vec2(trunk.x, -9))) < 250
  expect brightness(color_at(tab, vec2(-32, -7))) > 400
}

test "a gulp leaves a bright ring, which fades" {
  set_time_limit(240s)
  tab = open_swamp(is_drawn: true)
  var swamp = twin()
  run_until(tab, edit swamp, now => lone_ring(now) is not none)
  ring = lone_ring(swamp) else panic("there's no ring")
  crest = ring.at + vec2(ring.radius() - 0.55, 0)
  lit = brightness(color_at(tab, crest))

  run_until(
    tab,
    edit swamp,
    now => now.rings.all(other => (other.at - crest).length() > other.radius() + 4),
  )
  expect lit > brightness(color_at(tab, crest)) + 40
}

// A fresh ring with no others close to it, and no leaf to hide it.
fn lone_ring(swamp: Swamp) -> Ring? {
  swamp.rings.first_where(
    ring => ring.age < 0.3
      and ring.radius() > 1.8
      and swamp.leaves.all.all(leaf => (leaf.x - ring.at.x).abs() > 15)
      and swamp.rings.count(other => (other.at - ring.at).length() < 10) == 1
  )
}

test "the heron stands on its log, dips its beak where the fish was, and lifts its catch" {
  set_time_limit(240s)
  tab = open_swamp(is_drawn: true)
  var swamp = twin()
  expect is_slate(color_at(tab, vec2(swamp.heron.x, -18)))
  expect not is_slate(color_at(tab, vec2(swamp.heron.x - 14, -18)))

  run_until(tab, edit swamp, now => now.heron.act == :recovering and now.heron.ticks_in_act < 7)
  lunging = Pose(swamp.heron, swamp.seconds())
  tip = lunging.to_swamp(lunging.head() + lunging.aim * beak_length)
  expect (tip - swamp.heron.prey.at).length() < 1
  expect is_bronze(color_at(tab, lunging.to_swamp(lunging.head() + lunging.aim * 2.8)))

  run_until(
    tab,
    edit swamp,
    now => now.heron.act == :swallowing and 50 < now.heron.ticks_in_act < 90,
  )
  holding = Pose(swamp.heron, swamp.seconds())
  dangling = color_at(tab, holding.to_swamp(holding.head() + holding.aim * 5.4) + vec2(0, 0.8))
  expect dangling.r > dangling.b + 60
}

test "a green leaf floats with a pink flower on it, and shades the water below" {
  set_time_limit(240s)
  tab = open_swamp(is_drawn: true)
  expect is_leaf_green(color_at(tab, vec2(-45, -1)))
  expect not is_leaf_green(color_at(tab, vec2(-38, -1)))
  petal = color_at(tab, vec2(-52, -2))
  expect petal.r > petal.g + 40 and petal.b > petal.g
  expect brightness(color_at(tab, vec2(-50, 9))) + 30 < brightness(color_at(tab, vec2(-62, 9)))
}

test "a rise leaves pale bubbles in the water" {
  set_time_limit(240s)
  tab = open_swamp(is_drawn: true)
  swamp = twin()
  in_the_clear = swamp.specks.filter(
    speck => speck.radius > 0.3
      and speck.at.y > 8
      and swamp.school.fish.all(fish => (fish.at() - speck.at).length() > 4.5)
  )
  bubble = in_the_clear.first() else panic("there's no bubble")
  beside = bubble.at + vec2(0, 1)
  expect brightness(color_at(tab, bubble.at)) > brightness(color_at(tab, beside)) + 40
}

test "at night the sky is dark blue, and the fish can still be seen" {
  set_time_limit(400s)
  tab = open_swamp(is_drawn: true)
  var swamp = twin()
  run_until(tab, edit swamp, now => now.seconds() > 150)
  sky = color_at(tab, vec2(-70, -22))
  expect brightness(sky) < 250 and sky.b > sky.r
  expect swamp.school.fish[..10].count(fish => is_bronze(color_at(tab, fish.seen_at()))) >= 8
}

test "a lung glows green when it's full, pale when it's nearly due, and red at the reserve" {
  set_time_limit(1600s)
  tab = open_swamp(is_drawn: true)
  var swamp = twin()
  tab.resize(640, 416, pixel_ratio: 2.0)
  full = look_at_lung(tab, edit swamp, lung => not lung.is_nearly_due())
  expect full.g > full.r and full.b > 100
  due = look_at_lung(tab, edit swamp, lung => lung.is_nearly_due() and not lung.is_at_reserve())
  expect due.r > 220 and due.g > 200
  spent = look_at_lung(tab, edit swamp, lung => lung.is_at_reserve())
  expect spent.r > 220 and spent.g < 170
}

// Waits for a fish with such a lung to be in clear view.
fn look_at_lung(tab: BrowserTab, edit swamp: Swamp, is_wanted: fn(Lung) -> Bool) -> TestColor {
  run_until(tab, edit swamp, now => in_clear_view(now).any(fish => is_wanted(fish.diver.lung)))
  found = in_clear_view(swamp).first_where(fish => is_wanted(fish.diver.lung)) else panic("it went")
  body = FishArt(found).quad()
  color_at(tab, body.center + body.across * 0.32 + body.down * 0.08)
}

fn in_clear_view(swamp: Swamp) -> List<Fish> {
  near = swamp.school.fish.filter(
    fish => 8 < fish.at().y < 38 and fish.distance() < 0.4 and fish.build() > 0.4
  )
  near.filter(fish => swamp.school.fish.count(other => (other.at() - fish.at()).length() < 3) == 1)
}
