// README.md's first visit, step by step.
import shading { vec2 }
import test_tabs { css, wait }
import ./draw/fish_art { part_in_view }
import ./testing/pages { find_fish, open_swamp, pass_frames, twin }
import ./testing/pointing { can_grip_at, click_at, point_at, press_at }
import ./testing/reading {
  air_on_card, chosen_rows, first_numbers, is_collared, plight_on_card, row_names,
}

with test_tabs

test "a first visit goes as README.md says" {
  set_time_limit(600s)
  tab = open_swamp(after: 60s)
  swamp = twin(after: 60s)
  expect 4 <= first_numbers(tab, ".readings dd")[0] <= 9

  tab.press("p")
  fish = find_fish(
    swamp,
    one => one.diver.lung.air > 25_000 and 25 < one.at().y < 40 and one.at().x.abs() < 50,
  )
  on_fish = part_in_view(fish, swamp.school.fish)
  click_at(tab, on_fish)
  expect air_on_card(tab) == fish.diver.lung.air

  pointer = on_fish + vec2(20, 0)
  press_at(tab, on_fish)
  point_at(tab, pointer)
  expect plight_on_card(tab) == "Following your lead"
  tab.press("p")
  pass_frames(tab, 16)
  expect is_collared(tab, pointer)
  tab.set_gpu_drawing(false)
  tab.pointer_up()

  row = List.filled_by(20, k => vec2(F32(k) * 8 - 76, -16))
  press_at(tab, row.first_where(at => can_grip_at(tab, at)) else panic("there's no heron"))
  point_at(tab, vec2(-50, -16))
  wait(3s)
  tab.pointer_up()
  expect can_grip_at(tab, vec2(-50, -16))

  expect not can_grip_at(tab, vec2(54, -1))
  click_at(tab, vec2(50, -1))
  wait(1s)
  expect can_grip_at(tab, vec2(54, -1))

  tab.press("c")
  tab.click(css(".roll li:nth-child(1) button"))
  expect chosen_rows(tab) == row_names(tab)[..1] and tab.texts(css(".name-tag")) == chosen_rows(tab)
}
