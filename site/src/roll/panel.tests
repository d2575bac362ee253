import test_tabs { css, open_tab, role, wait }
import ../life/swamp { Swamp }
import ../looking { hold_key, visit_sized }

with test_tabs

test "the roll starts closed, and its button and C open and close it, just once for a held key" {
  (tab, button) = (open_tab("/"), role(:button, "Roll of the companies"))
  expect tab.count(css(".roll")) == 0
  tab.click(button)
  expect tab.texts(css(".roll li")) == ["Strays 0 fish 0 gulps, 0 alone, 0 caught"]
  expect tab.attribute(button, "aria-expanded") == "true"
  tab.press("c")
  expect tab.count(css(".roll")) == 0
  expect tab.attribute(button, "aria-expanded") == "false"

  hold_key(tab, "c", each(3, 4))
  expect tab.count(css(".roll")) == 1
  tab.click(button)
  expect tab.count(css(".roll")) == 0
}

// The rhythm of each company, quickest first. These helpers share no code with the roll.
fn companies(swamp: Swamp) -> List<Int> {
  rhythms = swamp.school.fish.map(fish => fish.rhythm).sorted()
  var found = List<Int>()
  for rhythm in rhythms {
    if rhythms.count(other => other == rhythm) >= 10 and not found.has(rhythm) {
      found.push(rhythm)
    }
  }

  found
}

fn countdowns(swamp: Swamp, air_a_second: Int) -> List<Text> {
  companies(swamp).map(rhythm => {
    below =
      swamp.school.fish.filter(fish => fish.rhythm == rhythm and fish.diver.course != :gulping)
    var seconds = 0
    while below.size > 0
        and below.all(fish => fish.diver.lung.air - seconds * air_a_second > 5_000) {
      seconds += 1
    }

    if seconds == 0 { "Due now" } else { "Due in {seconds} s" }
  })
}

// The position of the row that holds this rhythm.
fn row_of(all: [Int], rhythm: Int) -> Int { all.find(rhythm) else all.size }

test "after 100 seconds the roll has five companies and the strays, with all of the last minute" {
  set_time_limit(400s)
  tab = visit_sized(1280, 720)
  tab.set_gpu_drawing(false)
  wait(100s)
  tab.press("c")
  var swamp = Swamp(1, 92.44444)
  for _ in 0..6075 { swamp.tick() }

  names = tab.texts(css(".roll .name"))
  expect names.size == 6 and Set.of(names).size == 6 and names[5] == "Strays"
  all = companies(swamp)
  sizes = List.filled_by(6, row => swamp.school.fish.count(fish => row_of(all, fish.rhythm) == row))
  expect sizes.sum() == 406
  expect tab.texts(css(".roll .members")) == sizes.map(size => "{size} fish")
  expect tab.texts(css(".roll .countdown")) == countdowns(swamp, 900)
  for row, words in tab.texts(css(".roll .sums")) {
    own = swamp.minute.events.filter(event => row_of(all, event.rhythm) == row)
    (alone, caught) =
      (own.count(one => one.what == :gulp(true)), own.count(one => one.what == :caught))
    expect words
      == "{(own.size - caught).with_noun("gulp", "gulps")}, {alone} alone, {caught} caught"
  }

  // In a pause the countdowns follow the slider, and nothing else moves.
  tab.click("Pause")
  shown = tab.texts(css(".roll .sums"))
  for (degrees, air_a_second) in [(36, 1_440), (20, 480)] {
    tab.type("Water temperature", "{degrees}")
    expect countdowns(swamp, air_a_second) != countdowns(swamp, 900)
    expect tab.texts(css(".roll .countdown")) == countdowns(swamp, air_a_second)
  }

  wait(2m)
  tab.click("Play")
  expect tab.texts(css(".roll .sums")) == shown
}
