// The page without a GPU, and when it loses one.
import shading { vec2 }
import test_tabs { open_tab }
import ./testing/pages { open_swamp, pass_frames, twin }
import ./testing/pointing { color_at }
import ./testing/reading { is_leaf_green, is_slate }

with test_tabs

test "a browser with no GPU is told so" {
  tab = open_tab("/")
  expect tab.is_visible("This page needs a browser with WebGPU.")
}

test "keys move the heron and float a leaf, and both are still there after the GPU is lost" {
  set_time_limit(240s)
  tab = open_swamp(is_drawn: true)
  start = twin().heron.x
  surface = List.filled_by(40, k => vec2(F32(k) * 4 - 78, -1))
  covered = surface.count(at => is_leaf_green(color_at(tab, at)))
  tab.press("d")
  tab.press("l")
  tab.set_gpu_drawing(false)
  tab.lose_gpu(missing_for: 1s)
  pass_frames(tab, 20)
  expect is_slate(color_at(tab, vec2(start + 12, -16)))
  expect surface.count(at => is_leaf_green(color_at(tab, at))) >= covered + 2
}
