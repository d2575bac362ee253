// Opens the page and lets time pass. The swamp runs the same way every time, so a test works out
// where things should be from a twin of it.
import test_tabs { BrowserTab, open_blank_tab, wait }
import ../life/fish { Fish }
import ../life/swamp { Swamp }
import ./swamps { run_for }

// The page in a window of this size, this long after it was loaded. It has four frames a second, of
// 15 ticks each. Drawing in software is slow, so it draws nothing unless it's asked to, and then
// begins with the last of these frames.
pub fn open_swamp(
  size: (Int, Int) = (640, 416),
  after: Duration = 3750ms,
  is_touch: Bool = false,
  is_drawn: Bool = false,
) -> BrowserTab {
  tab = open_blank_tab()
  tab.add_gpu()
  if is_touch { tab.add_touch_screen() }
  tab.resize(size.0, size.1)
  tab.set_frame_rate(4)
  tab.visit("/")
  tab.set_gpu_drawing(false)
  if is_drawn { pass_frames(tab, after.ms() / 250) } else { wait(after) }
  tab
}

// The swamp that the page has by then, with its head start of 75 ticks. At 640 by 416, the banks
// are at -80 and 80.
pub fn twin(half_width: F32 = 80, after: Duration = 3750ms) -> Swamp {
  var swamp = Swamp(1, half_width)
  run_for(edit swamp, 1250ms + after)
  swamp
}

pub fn find_fish(swamp: Swamp, is_wanted: fn(Fish) -> Bool) -> Fish {
  swamp.school.fish.first_where(fish => is_wanted(fish)) else panic("there's no such fish")
}

// Only the last of these frames is drawn.
pub fn pass_frames(tab: BrowserTab, frames: Int) {
  tab.set_gpu_drawing(false)
  wait(250ms * (frames - 1))
  tab.set_gpu_drawing(true)
  wait(250ms)
}

// Runs both the page and its twin, up to the first frame that's wanted.
pub fn run_until(tab: BrowserTab, edit swamp: Swamp, is_wanted: fn(Swamp) -> Bool) {
  for frames in 1..=600 {
    run_for(edit swamp, 250ms)
    if is_wanted(swamp) { return pass_frames(tab, frames) }
  }

  panic("it never happened")
}
