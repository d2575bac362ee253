// Helpers for tests that look at the picture. The swamp runs the same way every time, so a test
// works out where things should be from a twin of it.
import shading { Vec2 }
import test_tabs { BrowserTab, TestColor, css, open_blank_tab, wait }
import ./life/swamp { Swamp }

pub fn open_swamp() -> BrowserTab {
  tab = visit_swamp()
  pass_frames(tab, 15)
  tab
}

// The same, for a test that reads no pixels. Nothing is drawn, which is much quicker.
pub fn open_undrawn_swamp() -> BrowserTab {
  tab = visit_swamp()
  tab.set_gpu_drawing(false)
  wait(250ms * 15)
  tab
}

// At this size a unit is four pixels, and the banks are at -80 and 80. A frame is 15 ticks.
fn visit_swamp() -> BrowserTab { visit_sized(640, 416) }

pub fn visit_sized(width: Int, height: Int, is_touch: Bool = false) -> BrowserTab {
  tab = open_blank_tab()
  tab.add_gpu()
  if is_touch { tab.add_touch_screen() }
  tab.resize(width, height)
  tab.set_frame_rate(4)
  tab.visit("/")
  tab
}

// The page at this size, this long after it was loaded. Nothing is drawn.
pub fn open_window(width: Int, height: Int, after: Duration, is_touch: Bool = false) -> BrowserTab {
  tab = visit_sized(width, height, is_touch: is_touch)
  tab.set_gpu_drawing(false)
  wait(after)
  tab
}

// The swamp as it is when open_swamp returns.
pub fn twin() -> Swamp {
  var swamp = Swamp(1, 80)
  for _ in 0..300 { swamp.tick() }
  swamp
}

// Only the last of these frames is drawn, since drawing in software is slow.
pub fn pass_frames(tab: BrowserTab, frames: Int) {
  tab.set_gpu_drawing(false)
  wait(250ms * (frames - 1))
  tab.set_gpu_drawing(true)
  wait(250ms)
}

// Runs both the page and its twin, up to the first frame that's wanted.
pub fn run_until(tab: BrowserTab, edit swamp: Swamp, is_wanted: fn(Swamp) -> Bool) {
  for frames in 1..=600 {
    for _ in 0..15 { swamp.tick() }
    if is_wanted(swamp) { return pass_frames(tab, frames) }
  }

  panic("it never happened")
}

pub fn color_at(tab: BrowserTab, at: Vec2) -> TestColor {
  tab.color_at(css("canvas"), F64(320 + at.x * 4), F64(168 + at.y * 4))
}

pub fn point_at(tab: BrowserTab, at: Vec2) {
  tab.point_at(css("canvas"), F64(320 + at.x * 4), F64(168 + at.y * 4))
}

pub fn press_at(tab: BrowserTab, at: Vec2) {
  point_at(tab, at)
  tab.pointer_down()
}

pub fn hold_key(tab: BrowserTab, key: Str, repeats: Int) {
  tab.key_down(key)
  for _ in 0..repeats { tab.key_repeat(key) }
  tab.key_up(key)
}

// Moves the keyboard's ring, which takes steps of two units.
pub fn press_arrows(tab: BrowserTab, by: Vec2) {
  for (distance, back, forth) in [(by.x, "left", "right"), (by.y, "up", "down")] {
    for _ in 0..(distance.abs() / 2).to_int_clamped(0, 99) {
      tab.press(if distance < 0 { back } else { forth })
    }
  }
}

// Whether the mouse's cursor shows that the heron or a leaf is here.
pub fn can_grip_at(tab: BrowserTab, at: Vec2) -> Bool {
  point_at(tab, at)
  tab.count(css(".can-grip")) == 1
}

// The card says "Air: 12,345 of 20,000".
pub fn air_on_card(tab: BrowserTab) -> Int {
  words = tab.texts(css(".fish-card small")).join(" ").words().list()
  words[1].replace(",", "").to_int() else panic("that isn't a number")
}

pub fn is_bronze(color: TestColor) -> Bool { color.r > 90 and color.r > color.b + 25 }

pub fn brightness(color: TestColor) -> Int { color.r + color.g + color.b }

pub fn is_leaf_green(color: TestColor) -> Bool { color.g > color.r + 15 and color.g > color.b + 45 }
