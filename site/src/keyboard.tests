// The keyboard's ring, which does all that the mouse can.
import shading { Vec2, vec2 }
import test_tabs { BrowserTab, css, wait }
import ./draw/fish_art { FishArt, opacity_at }
import ./testing/pages { open_swamp, twin }
import ./testing/pointing { can_grip_at, hold_key, middle_of, point_at, press_arrows, press_at }
import ./testing/reading { air_on_card, has_card }

with test_tabs

test "a viewer with only a keyboard can follow a fish, and stop following it" {
  set_time_limit(240s)
  tab = open_swamp()
  tab.press("tab")
  hold_key(tab, "down", 14)
  tab.press("space")
  expect has_card(tab)
  tab.press_in("Stop following", "enter")
  expect tab.count(css(".fish-card")) == 0
}

type Device = mouse | keyboard

// Presses at one place and drags to another, without letting go. Each is on a grid of two units.
fn drag_with(tab: BrowserTab, device: Device, from: Vec2, to: Vec2) {
  match device {
    :mouse => {
      press_at(tab, from)
      point_at(tab, to)
    }
    :keyboard => {
      tab.press("tab")
      press_arrows(tab, from)
      tab.key_down("space")
      tab.key_repeat("space")
      press_arrows(tab, to - from)
    }
  }
}

fn let_go_with(tab: BrowserTab, device: Device) {
  if device == :mouse { tab.pointer_up() } else { tab.key_up("space") }
}

test "the mouse and the keyboard can each hold and drag the heron, a leaf and a new leaf" {
  set_time_limit(240s)
  device = each(Device.all)
  (from, to) = each(
    (vec2(12, -16), vec2(-10, -16)),
    (vec2(-50, 0), vec2(-30, 0)),
    (vec2(-10, 0), vec2(-30, 0)),
  )
  tab = open_swamp()
  drag_with(tab, device, from, to)
  wait(2s)
  expect tab.count(css(".gripping")) == 1
  let_go_with(tab, device)
  expect tab.count(css(".gripping")) == 0
  expect can_grip_at(tab, to - vec2(6, 0)) and can_grip_at(tab, to + vec2(6, 0))
  expect not can_grip_at(tab, from)
}

test "where no fish is drawn, the mouse and the keyboard each pick the nearest" {
  set_time_limit(240s)
  (device, at) = (each(Device.all), vec2(-10, 30))
  tab = open_swamp()
  all = twin().school.fish
  expect all.all(fish => opacity_at(FishArt(fish), at) == 0)
  nearest = all.min_by(fish => (fish.seen_at() - at).length())
  drag_with(tab, device, at, at)
  expect air_on_card(tab) == nearest?.diver.lung.air
}

test "the keyboard's ring stays in the window, and lets go when the focus leaves it" {
  set_time_limit(240s)
  tab = open_swamp()
  tab.press("tab")
  expect tab.is_visible("The arrow keys move the ring. Space touches, holds and leads.")
  hold_key(tab, "right", 29)
  expect middle_of_ring(tab) == (560, 168)

  tab.resize(304, 416)
  wait(250ms)
  expect middle_of_ring(tab) == (296, 168)
  tab.press("left")
  expect middle_of_ring(tab) == (288, 168)

  tab.key_down("space")
  expect tab.count(css(".gripping")) == 1
  tab.press("tab")
  expect tab.count(css(".gripping")) == 0
}

fn middle_of_ring(tab: BrowserTab) -> (F64, F64) {
  (x, y) = middle_of(tab, ".marker")
  (x.round(), y.round())
}
