// What a press in the swamp gets, on the page.
import shading { Vec2, vec2 }
import test_tabs { BrowserTab, css, role, wait }
import ./draw/fish_art { FishArt, opacity_at, part_in_view }
import ./draw/stage
import ./life/fish { Fish }
import ./testing/pages { find_fish, open_swamp, pass_frames, twin }
import ./testing/pointing {
  can_grip_at, click_at, color_at, finger_down_at, finger_move_to, middle_of_grip, pixel, point_at,
  press_at, tap_at,
}
import ./testing/reading { air_on_card, brightness, card_footer, has_card, row_names }

with test_tabs

test "a press on a fish's body follows and leads that fish, though another's head is nearer" {
  set_time_limit(240s)
  tab = open_swamp(size: (1280, 720), after: 10s)
  tab.click("Pause")
  pebble: List<Text> = ["Air: 34,162 of 36,400", "With Pebble"]
  for (x, y) in [(612.0, 375.0), (604.0, 389.0)] {
    click_at(tab, pixel(tab, x, y))
    expect card_footer(tab) == pebble
  }

  press_at(tab, pixel(tab, 612, 375))
  point_at(tab, pixel(tab, 652, 375))
  expect card_footer(tab) == pebble and tab.is_visible("Following your lead")
  tab.pointer_up()

  // No fish is drawn here.
  click_at(tab, pixel(tab, 320, 380))
  expect card_footer(tab)[0].ends_with(" of 21,131")
}

fn is_solid_at(fish: Fish, at: Vec2) -> Bool { opacity_at(FishArt(fish), at) == 1 }

// A place where just two fish overlap, and those two, the nearer first. Each has its own company,
// and it's the farther one's head that's closer.
fn overlap(all: [Fish], companies: [Int]) -> (Vec2, Fish, Fish) {
  for far in all.filter(fish => 12 < fish.at().y < 38 and companies.has(fish.rhythm)) {
    at = far.seen_at()
    there = all.filter(fish => fish != far and opacity_at(FishArt(fish), at) > 0)
    [near] = there else continue
    is_stranger = near.rhythm != far.rhythm and companies.has(near.rhythm)
    if is_stranger and near.distance() < far.distance() and is_solid_at(near, at) {
      return (at, near, far)
    }
  }

  panic("no two overlap")
}

test "where two fish overlap, a press follows the one in front, which a chosen row can change" {
  set_time_limit(240s)
  tab = open_swamp()
  tab.click("Pause")
  school = twin().school
  companies = school.census().companies()
  (at, near, far) = overlap(school.fish, companies)
  click_at(tab, at)
  expect air_on_card(tab) == near.diver.lung.air
  tab.click("Stop following")

  tab.press("c")
  row = companies.find(far.rhythm) else panic("it has no row")
  tab.click(role(:button, row_names(tab)[row]))
  click_at(tab, at)
  expect air_on_card(tab) == far.diver.lung.air
}

fn lead_to_the_waterline(tab: BrowserTab) {
  swamp = twin()
  fresh = find_fish(swamp, fish => fish.diver.lung.air > 30_000 and 20 < fish.at().y < 40)
  finger_down_at(tab, part_in_view(fresh, swamp.school.fish))
  finger_move_to(tab, vec2(50, -20))
  wait(6s)
}

// A leaf that's floated in a pause can only be found once it has had time to open.
fn has_leaf_at(tab: BrowserTab, x: F32) -> Bool {
  wait(1s)
  can_grip_at(tab, vec2(x, 0))
}

test "a press just under the waterline follows the fish there, and one just over it floats a leaf" {
  set_time_limit(240s)
  tab = open_swamp()
  lead_to_the_waterline(tab)
  tab.press("p")
  tab.finger_up()
  led = card_footer(tab)
  tab.click("Stop following")

  click_at(tab, vec2(50, 6.75))
  expect card_footer(tab) == led
  click_at(tab, vec2(30, 3))
  expect card_footer(tab) == led
  tab.press("p")
  expect has_leaf_at(tab, 30) and not has_leaf_at(tab, 50)
}

test "while a fish is led, another finger's press just under the waterline does nothing" {
  set_time_limit(240s)
  tab = open_swamp()
  lead_to_the_waterline(tab)
  led = card_footer(tab)
  tap_at(tab, vec2(50, 6.5), finger: 2)
  expect card_footer(tab) == led and tab.is_visible("Following your lead")
  tab.finger_up()
  expect not has_leaf_at(tab, 50)
}

test "in a very wide window, a led fish, a new leaf and the heron all get near to the edges" {
  set_time_limit(600s)
  tab = open_swamp(size: (1920, 450), after: 10s)
  swamp = twin(half_width: stage.half_width(stage.camera_for(F32(1920) / 450)), after: 10s)
  fresh = find_fish(
    swamp,
    fish => fish.diver.course == :waiting
      and fish.diver.lung.air > 25_000
      and 0 < fish.at().x < 30
      and 15 < fish.at().y < 36,
  )
  press_at(tab, part_in_view(fresh, swamp.school.fish))
  expect air_on_card(tab) == fresh.diver.lung.air
  pointer = pixel(tab, 1880, 260)
  point_at(tab, pointer)
  pass_frames(tab, 60)

  // Its bright collar is 3.4 units from it.
  for side in [vec2(-3.4, 0), vec2(3.4, 0), vec2(0, 3.4)] {
    expect brightness(color_at(tab, pointer + side)) > 300
  }

  tab.set_gpu_drawing(false)
  tab.pointer_up()
  leaf = pixel(tab, 40, 182)
  click_at(tab, leaf)
  wait(1s)

  // A leaf reaches 7.5 to 9 units to each side.
  expect [-7.0, 7.0, 9.4].map(by => can_grip_at(tab, leaf + vec2(F32(by), 0)))
    == [true, true, false]

  var heron: Vec2? = none
  for x in 20..1500 by 60 {
    at = pixel(tab, F64(x), 110)
    if heron is none and can_grip_at(tab, at) { heron = at }
  }

  press_at(tab, heron else panic("there's no heron"))
  point_at(tab, pixel(tab, 1880, 110))
  wait(8s)
  tab.pointer_up()
  expect can_grip_at(tab, pixel(tab, 1875, 110)) and not can_grip_at(tab, pixel(tab, 1795, 110))
}

// The left bank is at x = 200, and a leaf keeps 4 units inside it.
test "in a window wider than five to one, a leaf that's floated beyond a bank comes inside it" {
  set_time_limit(240s)
  tab = open_swamp(size: (2400, 400), after: 4s)
  click_at(tab, pixel(tab, 40, 162))
  wait(1s)
  expect (middle_of_grip(tab, 170, 260, 162) - 215).abs() <= 4
  expect not can_grip_at(tab, pixel(tab, 40, 162))
}

test "the mouse's left button follows a fish, and its right button doesn't" {
  set_time_limit(240s)
  tab = open_swamp(size: (1280, 720), after: 10s)
  tab.click("Pause")

  // Both clicks are in the middle of the window.
  tab.right_click(css("canvas"))
  expect not has_card(tab)
  click_at(tab, pixel(tab, 640, 360))
  expect card_footer(tab) == ["Air: 10,020 of 43,062", "A stray"]
}
