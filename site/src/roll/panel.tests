import test_tabs { BrowserTab, css, open_tab, role, wait }
import ../life/minute { Happening }
import ../life/swamp { Swamp }
import ../testing/pages { open_swamp, twin }
import ../testing/pointing { hold_key }
import ../testing/reading { row_names }

with test_tabs

test "the roll starts closed, and its button and C open and close it, just once for a held key" {
  (tab, button) = (open_tab("/"), role(:button, "Roll of the companies"))
  expect tab.count(css(".roll")) == 0
  tab.click(button)
  expect tab.texts(css(".roll li")) == ["Strays 0 fish 0 gulps, 0 alone, 0 caught"]
  expect tab.attribute(button, "aria-expanded") == "true"
  tab.press("c")
  expect tab.count(css(".roll")) == 0
  expect tab.attribute(button, "aria-expanded") == "false"

  hold_key(tab, "c", each(3, 4))
  expect tab.count(css(".roll")) == 1
  tab.click(button)
  expect tab.count(css(".roll")) == 0
}

// The rhythm of each company, quickest first. These helpers share no code with the roll.
fn companies(swamp: Swamp) -> List<Int> {
  rhythms = swamp.school.fish.map(fish => fish.rhythm).sorted()
  var found = List<Int>()
  for rhythm in rhythms {
    if rhythms.count(other => other == rhythm) >= 10 and not found.has(rhythm) {
      found.push(rhythm)
    }
  }

  found
}

fn countdowns(swamp: Swamp, air_a_second: Int) -> List<Text> {
  companies(swamp).map(rhythm => {
    below =
      swamp.school.fish.filter(fish => fish.rhythm == rhythm and fish.diver.course != :gulping)
    var seconds = 0
    while below.size > 0
        and below.all(fish => fish.diver.lung.air - seconds * air_a_second > 5_000) {
      seconds += 1
    }

    if seconds == 0 { "Due now" } else { "Due in {seconds} s" }
  })
}

// The position of the row that holds this rhythm.
fn row_of(all: [Int], rhythm: Int) -> Int { all.find(rhythm) else all.size }

// How many such events a row has in each second from 42 to 101.
fn by_second(swamp: Swamp, row: Int, is_wanted: fn(Happening) -> Bool) -> List<Int> {
  all = companies(swamp)
  own = swamp.minute.events.filter(one => row_of(all, one.rhythm) == row and is_wanted(one.what))
  List.filled_by(60, k => Int(own.count(one => one.second == 42 + k)))
}

fn bars(counts: [Int], most: Int) -> Text {
  heights = counts.map(count => (2.0 + 21.0 * F64(count) / F64(most)).to_fixed(1))
  List
    .filled_by(60, k => if counts[k] > 0 { "M{k * 3 + 1}.5 30v-{heights[k]}" } else { "" })
    .join("")
}

fn path_in(tab: BrowserTab, row: Int, kind: Str) -> Text? {
  tab.attribute(css(".roll li:nth-child({row + 1}) .{kind}"), "d")
}

test "after 100 seconds the roll has five companies and the strays, with all of the last minute" {
  set_time_limit(1200s)
  tab = open_swamp(size: (1280, 720), after: 100s)
  tab.press("c")
  swamp = twin(half_width: 92.44444, after: 100s)

  names = row_names(tab)
  expect names.size == 6 and Set.of(names).size == 6 and names[5] == "Strays"
  all = companies(swamp)
  sizes = List.filled_by(6, row => swamp.school.fish.count(fish => row_of(all, fish.rhythm) == row))
  expect sizes.sum() == 406
  expect tab.texts(css(".roll .members")) == sizes.map(size => "{size} fish")
  expect tab.texts(css(".roll .countdown")) == countdowns(swamp, 900)
  for row, words in tab.texts(css(".roll .sums")) {
    own = swamp.minute.events.filter(event => row_of(all, event.rhythm) == row)
    (alone, caught) =
      (own.count(one => one.what == :gulp(true)), own.count(one => one.what == :caught))
    expect words
      == "{(own.size - caught).with_noun("gulp", "gulps")}, {alone} alone, {caught} caught"
  }

  // The strips line up, and each has its own row's gulps and catches, to the same scale.
  strips = tab.bounding_boxes(css(".strip"))
  expect strips.size == 6
    and strips.all(box => box.x == strips[0].x and box.width == strips[0].width)
  gulps = List.filled_by(6, row => by_second(swamp, row, what => what != :caught))
  most = gulps.flat_map(counts => counts).max() else panic("there are no bars")
  for row in 0..6 {
    expect path_in(tab, row, "gulps") == bars(gulps[row], most)
    expect path_in(tab, row, "alone")
      == bars(by_second(swamp, row, what => what == :gulp(true)), most)
    catches = by_second(swamp, row, what => what == :caught)
    beaks = List.filled_by(60, k => "M{k * 3 + 1}.5 7l-3 -7h6z".repeat(catches[k]))
    expect path_in(tab, row, "caught") == beaks.join("")
  }

  expect swamp.minute.events.any(one => one.what == :caught)
  expect swamp.minute.events.any(one => one.what == :gulp(true))

  // In a pause the countdowns follow the slider, and nothing else moves.
  tab.click("Pause")
  shown = tab.texts(css(".roll .sums"))
  for (degrees, air_a_second) in [(36, 1_440), (20, 480)] {
    tab.type("Water temperature", "{degrees}")
    expect countdowns(swamp, air_a_second) != countdowns(swamp, 900)
    expect tab.texts(css(".roll .countdown")) == countdowns(swamp, air_a_second)
  }

  wait(2m)
  tab.click("Play")
  expect tab.texts(css(".roll .sums")) == shown
}
