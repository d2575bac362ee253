// What a press in the swamp gets, on the page. Places are in pixels from the window's top left.
import shading { Vec2, vec2 }
import test_tabs { BrowserTab, css, role, wait }
import ./draw/fish_art { FishArt, opacity_at, part_in_view }
import ./draw/stage
import ./life/fish { Fish }
import ./testing/pages { find_fish, open_swamp, pass_frames, twin }
import ./testing/pointing { can_grip_at, press_at }
import ./testing/reading { air_on_card, brightness, card_footer, row_names }

with test_tabs

fn press(tab: BrowserTab, x: F64, y: F64) {
  tab.point_at(css("canvas"), x, y)
  tab.pointer_down()
}

fn click(tab: BrowserTab, x: F64, y: F64) {
  press(tab, x, y)
  tab.pointer_up()
}

test "a press on a fish's body follows and leads that fish, though another's head is nearer" {
  set_time_limit(240s)
  tab = open_swamp(size: (1280, 720), after: 10s)
  tab.click("Pause")
  pebble: List<Text> = ["Air: 34,162 of 36,400", "With Pebble"]
  for (x, y) in [(612.0, 375.0), (604.0, 389.0)] {
    click(tab, x, y)
    expect card_footer(tab) == pebble
  }

  press(tab, 612, 375)
  tab.point_at(css("canvas"), 652, 375)
  expect card_footer(tab) == pebble and tab.is_visible("Following your lead")
  tab.pointer_up()

  // No fish is drawn here.
  click(tab, 320, 380)
  expect card_footer(tab)[0].ends_with(" of 21,131")
}

fn is_solid_at(fish: Fish, at: Vec2) -> Bool { opacity_at(FishArt(fish), at) == 1 }

// A place where just two fish overlap, and those two, the nearer first. Each has its own company,
// and it's the farther one's head that's closer.
fn overlap(all: [Fish], companies: [Int]) -> (Vec2, Fish, Fish) {
  for far in all.filter(fish => 12 < fish.at().y < 38 and companies.has(fish.rhythm)) {
    at = far.seen_at()
    there = all.filter(fish => fish != far and opacity_at(FishArt(fish), at) > 0)
    [near] = there else continue
    is_stranger = near.rhythm != far.rhythm and companies.has(near.rhythm)
    if is_stranger and near.distance() < far.distance() and is_solid_at(near, at) {
      return (at, near, far)
    }
  }

  panic("no two overlap")
}

test "where two fish overlap, a press follows the one in front, which a chosen row can change" {
  set_time_limit(240s)
  tab = open_swamp()
  tab.click("Pause")
  school = twin().school
  companies = school.census().companies()
  (at, near, far) = overlap(school.fish, companies)
  press_at(tab, at)
  tab.pointer_up()
  expect air_on_card(tab) == near.diver.lung.air
  tab.click("Stop following")

  tab.press("c")
  row = companies.find(far.rhythm) else panic("it has no row")
  tab.click(role(:button, row_names(tab)[row]))
  press_at(tab, at)
  tab.pointer_up()
  expect air_on_card(tab) == far.diver.lung.air
}

fn lead_to_the_waterline(tab: BrowserTab) {
  swamp = twin()
  fresh = find_fish(swamp, fish => fish.diver.lung.air > 30_000 and 20 < fish.at().y < 40)
  at = part_in_view(fresh, swamp.school.fish)
  tab.finger_down(css("canvas"), F64(320 + at.x * 4), F64(168 + at.y * 4))
  tab.finger_move(css("canvas"), 520, 88)
  wait(6s)
}

// A leaf that's floated in a pause can only be found once it has had time to open.
fn has_leaf_at(tab: BrowserTab, x: F32) -> Bool {
  wait(1s)
  can_grip_at(tab, vec2((x - 320) / 4, 0))
}

test "a press just under the waterline follows the fish there, and one just over it floats a leaf" {
  set_time_limit(240s)
  tab = open_swamp()
  lead_to_the_waterline(tab)
  tab.press("p")
  tab.finger_up()
  led = card_footer(tab)
  tab.click("Stop following")

  click(tab, 520, 195)
  expect card_footer(tab) == led
  click(tab, 440, 180)
  expect card_footer(tab) == led
  tab.press("p")
  expect has_leaf_at(tab, 440) and not has_leaf_at(tab, 520)
}

test "while a fish is led, another finger's press just under the waterline does nothing" {
  set_time_limit(240s)
  tab = open_swamp()
  lead_to_the_waterline(tab)
  led = card_footer(tab)
  tab.finger_down(css("canvas"), 520, 194, finger: 2)
  tab.finger_up(finger: 2)
  expect card_footer(tab) == led and tab.is_visible("Following your lead")
  tab.finger_up()
  expect not has_leaf_at(tab, 520)
}

// A unit is 4.33 pixels, the middle is at x = 960, and the surface is at y = 182.
fn can_grip(tab: BrowserTab, x: F64, y: F64) -> Bool {
  tab.point_at(css("canvas"), x, y)
  tab.count(css(".can-grip")) == 1
}

test "in a very wide window, a led fish, a new leaf and the heron all get near to the edges" {
  set_time_limit(600s)
  tab = open_swamp(size: (1920, 450), after: 10s)
  swamp = twin(half_width: stage.half_width(stage.camera_for(F32(1920) / 450)), after: 10s)
  fresh = find_fish(
    swamp,
    fish => fish.diver.course == :waiting
      and fish.diver.lung.air > 25_000
      and 0 < fish.at().x < 30
      and 15 < fish.at().y < 36,
  )
  at = part_in_view(fresh, swamp.school.fish)
  press(tab, 960 + F64(at.x) * 450 / 104, F64(at.y + 42) * 450 / 104)
  expect air_on_card(tab) == fresh.diver.lung.air
  tab.point_at(css("canvas"), 1880, 260)
  pass_frames(tab, 60)

  // Its bright collar is 3.4 units from it.
  for (x, y) in [(1865.3, 260.0), (1894.7, 260.0), (1880.0, 274.7)] {
    expect brightness(tab.color_at(css("canvas"), x, y)) > 300
  }

  tab.set_gpu_drawing(false)
  tab.pointer_up()
  click(tab, 40, 182)
  wait(1s)

  // A leaf reaches 7.5 to 9 units to each side.
  expect [10.0, 70.0, 81.0].map(x => can_grip(tab, x, 182)) == [true, true, false]

  var heron: F64? = none
  for x in 20..1500 by 60 {
    if heron is none and can_grip(tab, F64(x), 110) { heron = F64(x) }
  }

  press(tab, heron else panic("there's no heron"), 110)
  tab.point_at(css("canvas"), 1880, 110)
  wait(8s)
  tab.pointer_up()
  expect can_grip(tab, 1875, 110) and not can_grip(tab, 1795, 110)
}
