// Points at places in the swamp, and reads the color there. Places are in the swamp's units, in a
// window of any size. Write `pixel(tab, x, y)` for one that's given in pixels.
import shading { Vec2, vec2 }
import test_tabs { BrowserTab, TestColor, css }

// How many pixels there are to a unit, and from the window's top left to the middle of the surface.
// These are the tests' own sums, and share no code with draw/stage.stet.
fn scale_of(tab: BrowserTab) -> (F64, F64, F64) {
  window = tab.bounding_box(css("canvas"))
  unit = min(window.height / 104, window.width / 76)
  (unit, window.width / 2, 42 * unit + (window.height - 104 * unit) * 0.6)
}

// The place that's this many pixels from the window's top left.
pub fn pixel(tab: BrowserTab, x: F64, y: F64) -> Vec2 {
  (unit, middle, surface) = scale_of(tab)
  vec2(F32((x - middle) / unit), F32((y - surface) / unit))
}

// This is rounded a little, so that a whole pixel comes back from `pixel` as it went in.
pub fn to_pixels(tab: BrowserTab, at: Vec2) -> (F64, F64) {
  (unit, middle, surface) = scale_of(tab)
  (x, y) = (middle + F64(at.x) * unit, surface + F64(at.y) * unit)
  ((x * 1000).round() / 1000, (y * 1000).round() / 1000)
}

// The middle of an element, in pixels.
pub fn middle_of(tab: BrowserTab, selector: Str) -> (F64, F64) {
  box = tab.bounding_box(css(selector))
  (box.x + box.width / 2, box.y + box.height / 2)
}

pub fn color_at(tab: BrowserTab, at: Vec2) -> TestColor {
  (x, y) = to_pixels(tab, at)
  tab.color_at(css("canvas"), x, y)
}

pub fn point_at(tab: BrowserTab, at: Vec2) {
  (x, y) = to_pixels(tab, at)
  tab.point_at(css("canvas"), x, y)
}

// The mouse's button stays down.
pub fn press_at(tab: BrowserTab, at: Vec2) {
  point_at(tab, at)
  tab.pointer_down()
}

pub fn click_at(tab: BrowserTab, at: Vec2) {
  press_at(tab, at)
  tab.pointer_up()
}

// Whether the mouse's cursor shows that the heron or a leaf is here.
pub fn can_grip_at(tab: BrowserTab, at: Vec2) -> Bool {
  point_at(tab, at)
  tab.count(css(".can-grip")) == 1
}

pub fn finger_down_at(tab: BrowserTab, at: Vec2, finger: Int = 1) {
  (x, y) = to_pixels(tab, at)
  tab.finger_down(css("canvas"), x, y, finger: finger)
}

pub fn finger_move_to(tab: BrowserTab, at: Vec2, finger: Int = 1) {
  (x, y) = to_pixels(tab, at)
  tab.finger_move(css("canvas"), x, y, finger: finger)
}

pub fn tap_at(tab: BrowserTab, at: Vec2, finger: Int = 1) {
  finger_down_at(tab, at, finger: finger)
  tab.finger_up(finger: finger)
}

pub fn hold_key(tab: BrowserTab, key: Str, repeats: Int) {
  tab.key_down(key)
  for _ in 0..repeats { tab.key_repeat(key) }
  tab.key_up(key)
}

// Moves the keyboard's ring, which takes steps of two units.
pub fn press_arrows(tab: BrowserTab, by: Vec2) {
  for (distance, back, forth) in [(by.x, "left", "right"), (by.y, "up", "down")] {
    for _ in 0..(distance.abs() / 2).to_int_clamped(0, 99) {
      tab.press(if distance < 0 { back } else { forth })
    }
  }
}

// The middle of what can be gripped along this row of pixels, between these two columns.
pub fn middle_of_grip(tab: BrowserTab, from: Int, to: Int, y: F64) -> F64 {
  var found = List<Int>()
  for x in from..=to by 2 {
    if can_grip_at(tab, pixel(tab, F64(x), y)) { found.push(x) }
  }

  expect not found.is_empty() and not found.has(from) and not found.has(to)
  F64(found.sum()) / F64(found.size)
}
