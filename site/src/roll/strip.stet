// A row's last minute, as a bar for each second. The picture is 180 wide and 30 high.
import ./rows { Counts, Row }

const bar_spacing = 3
const ground = 30.0

// The tallest bar of any row sets the scale for them all.
pub fn peak(rows: [Row]) -> Int {
  rows.flat_map(row => row.bars.map(bar => bar.gulps)).max() else 0
}

// Each bar stands on a short foot, so that one gulp shows beside a crowd of a hundred.
fn height(gulps: Int, most: Int) -> F64 { 2.0 + 21.0 * F64(gulps) / F64(most) }

// Each bar is an upright line, and one path draws them all.
fn lines(gulps: [Int], most: Int) -> Text {
  var path = ""
  for second, count in gulps {
    if count > 0 {
      path.add("M{middle(second)} {ground}v-{height(count, most).to_fixed(1)}")
    }
  }

  path
}

// A catch is a beak that points down at its second.
fn beaks(bars: [Counts]) -> Text {
  var path = ""
  for second, bar in bars {
    if bar.caught > 0 { path.add("M{middle(second)} 7l-3 -7h6z") }
  }

  path
}

fn middle(second: Int) -> F64 { (F64(second) + 0.5) * bar_spacing }

// The gulps that were made alone are drawn over the bottom of each bar.
pub view Strip(bars: [Counts], most: Int) {
  <svg class="strip" viewBox="0 0 180 30" preserveAspectRatio="none" aria-hidden="true">
    <path class="gulps" d={lines(bars.map(bar => bar.gulps), most)}/>
    <path class="alone" d={lines(bars.map(bar => bar.alone), most)}/>
    <path class="caught" d={beaks(bars)}/>
  </svg>
}

expect lines([0, 0], 0) == ""
expect lines([1, 0, 21, 42], 42) == "M1.5 30v-2.5M7.5 30v-12.5M10.5 30v-23.0"
expect beaks([Counts { gulps: 3 }, Counts { caught: 1 }]) == "M4.5 7l-3 -7h6z"
