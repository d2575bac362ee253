// Points at places in the swamp, and reads the color there.
import shading { Vec2 }
import test_tabs { BrowserTab, TestColor, css }

pub fn color_at(tab: BrowserTab, at: Vec2) -> TestColor {
  tab.color_at(css("canvas"), F64(320 + at.x * 4), F64(168 + at.y * 4))
}

pub fn point_at(tab: BrowserTab, at: Vec2) {
  tab.point_at(css("canvas"), F64(320 + at.x * 4), F64(168 + at.y * 4))
}

pub fn press_at(tab: BrowserTab, at: Vec2) {
  point_at(tab, at)
  tab.pointer_down()
}

pub fn hold_key(tab: BrowserTab, key: Str, repeats: Int) {
  tab.key_down(key)
  for _ in 0..repeats { tab.key_repeat(key) }
  tab.key_up(key)
}

// Moves the keyboard's ring, which takes steps of two units.
pub fn press_arrows(tab: BrowserTab, by: Vec2) {
  for (distance, back, forth) in [(by.x, "left", "right"), (by.y, "up", "down")] {
    for _ in 0..(distance.abs() / 2).to_int_clamped(0, 99) {
      tab.press(if distance < 0 { back } else { forth })
    }
  }
}

// Whether the mouse's cursor shows that the heron or a leaf is here.
pub fn can_grip_at(tab: BrowserTab, at: Vec2) -> Bool {
  point_at(tab, at)
  tab.count(css(".can-grip")) == 1
}
