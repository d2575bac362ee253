// It sees a ripple at x in every tick.
fn run_ticks(edit heron: Heron, ticks: Int, ripple_x: F32, is_held: Bool = false) {
  for _ in 0..ticks {
    _ = heron.tick(80, is_held)
    heron.notice_ripple(ripple_x)
  }
}

test "it ignores ripples while it's held and for 25 seconds after, and then goes to within reach" {
  (held_seconds, ripple_x) = (each(0, 60), F32(each(-50, 50)))
  var heron = Heron { x: 0, goal: 0 }
  heron.lead_to(0)
  run_ticks(edit heron, held_seconds * 60, ripple_x, is_held: true)
  run_ticks(edit heron, 25 * 60, ripple_x)
  expect heron.x == 0

  run_ticks(edit heron, 1, ripple_x)
  expect heron.x * ripple_x > 0
  run_ticks(edit heron, 20 * 60, ripple_x)
  expect abs(heron.x - ripple_x) < 15

  // It stalks with its wings folded, so as not to frighten what it's after.
  expect heron.spread < 0.01
}
