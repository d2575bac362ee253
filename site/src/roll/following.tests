// Following a company, as it looks on the page. In this swamp, Fern breaks up at tick 894.
import test_tabs { BrowserTab, css, role, wait }
import ../life/fish { Fish }
import ../life/swamp { Swamp }
import ../looking {
  brightness, color_at, hold_key, open_undrawn_swamp, pass_frames, run_until, twin,
}

with test_tabs

// The rhythm of the company that has this name in the roll.
fn rhythm_of(tab: BrowserTab, swamp: Swamp, name: Str) -> Int {
  row = tab.texts(css(".roll .name")).find(name) else panic("there's no such row")
  swamp.school.census().companies()[row]
}

// The fish of one company that are in open water, with no fish of another across them.
fn in_the_clear(swamp: Swamp, rhythm: Int) -> List<Fish> {
  others = swamp.school.fish.filter(fish => fish.rhythm != rhythm)
  swamp.school.fish.filter(
    fish => fish.rhythm == rhythm
      and fish.diver.course == :waiting
      and 12 < fish.at().y < 44
      and fish.at().x.abs() < 76
      and others.all(other => (other.at() - fish.at()).length() > 4)
  )
}

// The names of two companies that are in clear view, and six fish of each.
fn two_in_view(tab: BrowserTab, swamp: Swamp) -> List<(Text, List<Fish>)> {
  var found = List<(Text, List<Fish>)>()
  for name in tab.texts(css(".roll .name")).filter(name => name != "Strays") {
    clear = in_the_clear(swamp, rhythm_of(tab, swamp, name))
    if clear.size >= 6 { found.push((name, clear[..6])) }
  }

  found[..2]
}

fn light_on(tab: BrowserTab, sample: [Fish]) -> Int {
  sample.sum(fish => brightness(color_at(tab, fish.seen_at())))
}

fn pressed(tab: BrowserTab) -> List<Text> { tab.texts(css(".roll [aria-pressed=true]")) }

test "by day and by night, a chosen company stands out, and the rest are dim but still there" {
  set_time_limit(400s)
  seconds = F32(each(45, 150))
  tab = open_undrawn_swamp()
  var swamp = twin()
  run_until(tab, edit swamp, now => now.seconds() > seconds)
  tab.click("Pause")
  tab.press("c")
  [(name, chosen), (_, rest)] = two_in_view(tab, swamp) else panic("there aren't two")
  (chosen_before, rest_before) = (light_on(tab, chosen), light_on(tab, rest))

  tab.click(role(:button, name))
  pass_frames(tab, 1)
  expect light_on(tab, chosen) * 10 > chosen_before * 11
  expect light_on(tab, rest) * 10 < rest_before * 6

  // The water is bluer than it's red, so a warm color is a fish.
  expect rest.count(fish => color_at(tab, fish.seen_at()).r > color_at(tab, fish.seen_at()).b) >= 4

  tab.click(role(:button, name))
  pass_frames(tab, 1)
  expect (light_on(tab, chosen), light_on(tab, rest)) == (chosen_before, rest_before)
}

test "a company's name floats with it, and stays inside a window that leaves the company outside" {
  set_time_limit(240s)
  tab = open_undrawn_swamp()
  var swamp = twin()
  for _ in 0..40 * 60 { swamp.tick() }
  wait(40s)
  tab.click("Pause")
  tab.press("c")
  names = tab.texts(css(".roll .name")).filter(name => name != "Strays")
  for name in names {
    tab.click(role(:button, name))
    expect pressed(tab) == [name] and tab.texts(css(".name-tag")) == [name]
    (box, rhythm) = (tab.bounding_box(css(".name-tag")), rhythm_of(tab, swamp, name))
    expect swamp.school.fish.any(
      fish => fish.rhythm == rhythm
        and (F64(320 + fish.at().x * 4) - (box.x + box.width / 2)).abs() < 56
        and (F64(168 + fish.at().y * 4) - (box.y + box.height / 2)).abs() < 56
    )
  }

  tab.resize(360, 740)
  wait(250ms)
  var lefts = List<F64>()
  for name in names {
    tab.click(role(:button, name))
    lefts.push(tab.bounding_box(css(".name-tag")).x)
    expect not tab.overflows_horizontally(css(".name-tag"))
  }

  expect lefts.min() == 0.0 and lefts.max() == 360.0 - tab.bounding_box(css(".name-tag")).width
  tab.click(role(:button, "Strays"))
  expect pressed(tab) == ["Strays"] and tab.count(css(".name-tag")) == 0
}

test "the focus stays on its row as others come and go, and in the roll when its own row goes" {
  set_time_limit(240s)
  tab = open_undrawn_swamp()
  tab.press("c")
  expect tab.texts(css(".roll .name"))
    == ["Fern", "Sedge", "Willow", "Moss", "Rush", "Cinder", "Amber", "Strays"]
  name = each("Willow", "Strays", "Fern")
  tab.focus(role(:button, name))
  hold_key(tab, "enter", 3)
  expect pressed(tab) == [name]

  wait(25s)
  expect tab.texts(css(".roll .name"))
    == ["Lotus", "Sedge", "Willow", "Iris", "Pebble", "Cinder", "Amber", "Clove", "Strays"]
  if name == "Fern" {
    expect tab.is_focused(css(".roll ul"))
  } else {
    expect tab.is_focused(role(:button, name)) and pressed(tab) == [name]
    tab.press("space")
  }

  expect pressed(tab).is_empty() and tab.count(css(".name-tag")) == 0
}
