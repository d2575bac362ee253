// Following a company, as it looks on the page. In this swamp, Fern breaks up at tick 894.
import shading { vec2 }
import test_tabs { BrowserTab, css, role, wait }
import ../life/fish { Fish }
import ../life/swamp { Swamp }
import ../testing/pages { find_fish, open_swamp, pass_frames, run_until, twin }
import ../testing/pointing { click_at, color_at, hold_key, middle_of, pixel }
import ../testing/reading {
  brightness, chosen_rows, first_numbers, is_bronze, number_in, row_names,
}
import ../testing/swamps { run_for }

with test_tabs

// The rhythm of the company that has this name in the roll.
fn rhythm_of(tab: BrowserTab, swamp: Swamp, name: Str) -> Int {
  row = row_names(tab).find(name) else panic("there's no such row")
  swamp.school.census().companies()[row]
}

// The fish of one company that are in open water, with no fish of another across them.
fn in_the_clear(swamp: Swamp, rhythm: Int) -> List<Fish> {
  others = swamp.school.fish.filter(fish => fish.rhythm != rhythm)
  swamp.school.fish.filter(
    fish => fish.rhythm == rhythm
      and fish.diver.course == :waiting
      and 12 < fish.at().y < 44
      and fish.at().x.abs() < 76
      and others.all(other => (other.at() - fish.at()).length() > 4)
  )
}

// The names of two companies that are in clear view, and six fish of each.
fn two_in_view(tab: BrowserTab, swamp: Swamp) -> List<(Text, List<Fish>)> {
  var found = List<(Text, List<Fish>)>()
  for name in row_names(tab).filter(name => name != "Strays") {
    clear = in_the_clear(swamp, rhythm_of(tab, swamp, name))
    if clear.size >= 6 { found.push((name, clear[..6])) }
  }

  found[..2]
}

fn light_on(tab: BrowserTab, sample: [Fish]) -> Int {
  sample.sum(fish => brightness(color_at(tab, fish.seen_at())))
}

test "by day and by night, a chosen company stands out, and the rest are dim but still there" {
  set_time_limit(1200s)
  seconds = F32(each(45, 150))
  tab = open_swamp()
  var swamp = twin()
  run_until(tab, edit swamp, now => now.seconds() > seconds)
  tab.click("Pause")
  tab.press("c")
  [(name, chosen), (_, rest)] = two_in_view(tab, swamp) else panic("there aren't two")
  (chosen_before, rest_before) = (light_on(tab, chosen), light_on(tab, rest))

  tab.click(role(:button, name))
  pass_frames(tab, 1)
  expect light_on(tab, chosen) * 10 > chosen_before * 11
  expect light_on(tab, rest) * 10 < rest_before * 6

  // The water is bluer than it's red, so a warm color is a fish.
  expect rest.count(fish => color_at(tab, fish.seen_at()).r > color_at(tab, fish.seen_at()).b) >= 4

  tab.click(role(:button, name))
  pass_frames(tab, 1)
  expect (light_on(tab, chosen), light_on(tab, rest)) == (chosen_before, rest_before)
}

test "a company's name floats with it, and stays inside a window that leaves the company outside" {
  set_time_limit(240s)
  tab = open_swamp(after: 43750ms)
  swamp = twin(after: 43750ms)
  tab.click("Pause")
  tab.press("c")
  names = row_names(tab).filter(name => name != "Strays")
  for name in names {
    tab.click(role(:button, name))
    expect chosen_rows(tab) == [name] and tab.texts(css(".name-tag")) == [name]
    (x, y) = middle_of(tab, ".name-tag")
    (tag, rhythm) = (pixel(tab, x, y), rhythm_of(tab, swamp, name))
    expect swamp.school.fish.any(
      fish => fish.rhythm == rhythm
        and (fish.at().x - tag.x).abs() < 14
        and (fish.at().y - tag.y).abs() < 14
    )
  }

  tab.resize(360, 740)
  wait(250ms)
  var lefts = List<F64>()
  for name in names {
    tab.click(role(:button, name))
    lefts.push(tab.bounding_box(css(".name-tag")).x)
    expect not tab.overflows_horizontally(css(".name-tag"))
  }

  expect lefts.min() == 0.0 and lefts.max() == 360.0 - tab.bounding_box(css(".name-tag")).width
  tab.click(role(:button, "Strays"))
  expect chosen_rows(tab) == ["Strays"] and tab.count(css(".name-tag")) == 0
}

test "the focus stays on its row as others come and go, and in the roll when its own row goes" {
  set_time_limit(240s)
  tab = open_swamp()
  tab.press("c")
  expect row_names(tab) == ["Fern", "Sedge", "Willow", "Moss", "Rush", "Cinder", "Amber", "Strays"]
  name = each("Willow", "Strays", "Fern")
  tab.focus(role(:button, name))
  hold_key(tab, "enter", 3)
  expect chosen_rows(tab) == [name]

  wait(25s)
  expect row_names(tab)
    == ["Lotus", "Sedge", "Willow", "Iris", "Pebble", "Cinder", "Amber", "Clove", "Strays"]
  if name == "Fern" {
    expect tab.is_focused(css(".roll ul"))
  } else {
    expect tab.is_focused(role(:button, name)) and chosen_rows(tab) == [name]
    tab.press("space")
  }

  expect chosen_rows(tab).is_empty() and tab.count(css(".name-tag")) == 0
}

test "with the roll open and a row followed, the swamp fares just as its unwatched twin does" {
  set_time_limit(240s)
  tab = open_swamp()
  var swamp = twin()
  tab.press("c")
  for name in ["Fern", "Willow", "Strays"] {
    tab.click(role(:button, name))
    wait(10s)
    run_for(edit swamp, 10s)
  }

  (together, alone) = (swamp.tally.together, swamp.tally.alone)
  expect tab.texts(css(".readings dd"))[1..] == [
    "{together.taken} caught in {together.gulps} gulps",
    "{alone.taken} caught in {alone.gulps} gulps",
  ]

  // That's under a minute, so the roll has all that the readings have.
  sums = tab.texts(css(".roll .sums"))
  expect [0, 2, 4].map(position => sums.sum(words => number_in(words, position)))
    == [together.gulps + alone.gulps, alone.gulps, together.taken + alone.taken]
}

test "the page says for five seconds of swamp time that a followed company has broken up" {
  set_time_limit(240s)
  tab = open_swamp()
  tab.press("c")
  tab.click(role(:button, "Fern"))
  tab.press("c")
  tab.press("?")
  wait(9750ms)
  expect tab.texts(css(".name-tag")) == ["Fern"] and tab.count(css("[role=status] p")) == 0

  // This frame ends at tick 900. The help has a region of its own, since it silences the page's.
  wait(250ms)
  expect tab.count(css(".help [role=status] p", text: "Fern has broken up")) == 1
  tab.click("Back to the swamp")
  tab.click("Pause")
  wait(20s)
  tab.click("Play")
  wait(4750ms)
  expect tab.texts(css(".news[role=status] p")) == ["Fern has broken up"]
  expect tab.count(css(".name-tag")) == 0
  wait(250ms)
  expect tab.count(css(".news p")) == 0
}

test "starting again clears the names, the minute, the notices and what's followed" {
  set_time_limit(240s)
  tab = open_swamp()
  tab.press("c")
  tab.click(role(:button, "Fern"))
  wait(10s)
  tab.click(role(:button, "Lotus"))
  expect tab.count(css(".news p, .name-tag")) == 2

  tab.click("Start again with new fish")
  expect tab.count(css(".news p, .name-tag")) == 0 and chosen_rows(tab).is_empty()
  expect row_names(tab) == ["Strays"]
  expect first_numbers(tab, ".roll .members") == [352]
  gulps = tab.texts(css(".readings dd"))[1..].sum(words => number_in(words, 3))
  expect first_numbers(tab, ".roll .sums") == [gulps]
  wait(5s)
  expect row_names(tab).has("Sedge")
}

test "a company and a fish of another both stay bright with the roll closed, until a new swamp" {
  set_time_limit(400s)
  tab = open_swamp()
  var swamp = twin()
  run_until(tab, edit swamp, now => now.seconds() > 45)
  tab.click("Pause")
  tab.press("c")
  [(name, chosen), (other, rest)] = two_in_view(tab, swamp) else panic("there aren't two")
  (own, others) = (rest[..1], rest.filter(fish => (fish.at() - rest[0].at()).length() > 5))
  click_at(tab, own[0].seen_at())
  pass_frames(tab, 1)
  before = [chosen[..], own, others[..]].map(sample => light_on(tab, sample))

  tab.click(role(:button, name))
  tab.press("c")
  pass_frames(tab, 1)
  expect tab.count(css(".roll")) == 0 and tab.texts(css(".name-tag")) == [name]
  expect tab.texts(css(".fish-card .company")) == ["With {other}"]
  expect light_on(tab, chosen) > before[0] and light_on(tab, own) > before[1]
  expect light_on(tab, others) * 10 < before[2] * 6

  // The new fish are scattered all through this band.
  tab.click("Start again with new fish")
  pass_frames(tab, 1)
  expect tab.count(css(".roll, .fish-card, .name-tag")) == 0
  band = List.filled_by(40, k => vec2(F32(k) * 3 - 60, 32))
  expect band.count(at => is_bronze(color_at(tab, at))) >= 3
}

test "a stray's card says so" {
  set_time_limit(240s)
  tab = open_swamp()
  swamp = twin()
  all = swamp.school.fish
  stray = find_fish(
    swamp,
    fish => 15 < fish.at().y < 40 and all.count(other => other.rhythm == fish.rhythm) < 10,
  )
  click_at(tab, stray.seen_at())
  expect tab.texts(css(".fish-card .company")) == ["A stray"]
}
