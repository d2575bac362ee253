import shading { vec2 }
import test_tabs { open_tab, wait }
import ./looking { color_at, is_bronze, open_swamp, pass_frames, run_until, twin }

with test_tabs

test "a browser with no GPU is told so" {
  tab = open_tab("/")
  expect tab.is_visible("This page needs a browser with WebGPU.")
}

test "bronze fish are drawn where they swim, in green water" {
  set_time_limit(120s)
  tab = open_swamp()
  var swamp = twin()
  expect not tab.is_visible("This page needs a browser with WebGPU.")
  run_until(tab, edit swamp, now => now.ticks > 900)

  sample = swamp.school.fish[..20]
  expect sample.count(fish => is_bronze(color_at(tab, fish.seen_at()))) >= 17

  open_water = List
    .filled_by(30, k => vec2(F32(k) * 5 - 75, 14))
    .filter(at => swamp.school.fish.all(fish => (fish.at() - at).length() > 7))
  expect open_water.size > 3
  expect open_water.all(at => color_at(tab, at).g > color_at(tab, at).r)
}
