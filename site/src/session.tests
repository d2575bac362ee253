// How the swamp is stocked, and how its time passes, on the page.
import test_tabs { BrowserTab, wait }
import ./testing/pages { open_swamp }
import ./testing/pointing { click_at, pixel }
import ./testing/reading { air_on_card, card_footer, first_numbers }

with test_tabs

fn fish_in_roll(tab: BrowserTab) -> Int { first_numbers(tab, ".roll .members").sum() }

test "resizing the window adds and removes no fish, until the swamp is started again" {
  set_time_limit(240s)
  tab = open_swamp(size: (1280, 720), after: 1s)
  tab.press("c")
  expect fish_in_roll(tab) == 406
  for (width, height, before, after) in [
    (640, 416, 406, 352), (390, 664, 352, 167), (1920, 450, 167, 500),
  ] {
    tab.resize(width, height)
    wait(500ms)
    expect fish_in_roll(tab) == before
    tab.click("Start again with new fish")
    expect fish_in_roll(tab) == after
  }
}

// The page is paused, and a fish with plenty of air is followed.
fn follow_in_a_pause() -> BrowserTab {
  tab = open_swamp(size: (1280, 720), after: 10s)
  tab.click("Pause")
  click_at(tab, pixel(tab, 612, 375))
  expect card_footer(tab)[0] == "Air: 34,162 of 36,400"
  tab
}

test "a fish uses air as fast at any frame rate, except that a frame makes up 15 ticks at most" {
  set_time_limit(240s)
  (frames_a_second, air_used) = each((60, 1_800), (20, 1_800), (1, 450))
  tab = follow_in_a_pause()
  tab.set_frame_rate(frames_a_second)
  wait(1s)
  tab.click("Play")
  wait(2s)
  expect air_on_card(tab) == 34_162 - air_used
}

test "the swamp doesn't make up the time for which its tab was hidden" {
  set_time_limit(240s)
  tab = follow_in_a_pause()
  tab.click("Play")
  tab.hide()
  wait(10m)
  tab.show()
  wait(250ms)
  expect card_footer(tab)[0].ends_with(" of 36,400")
  expect 0 < 34_162 - air_on_card(tab) <= 450
}
