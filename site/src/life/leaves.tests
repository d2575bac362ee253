fn run_for(edit leaves: Leaves, seconds: Int) {
  for _ in 0..seconds * 60 { leaves.tick(80) }
}

test "a leaf covers the water where it's put, until it withers" {
  var leaves = Leaves()
  id = leaves.float(0)
  leaves.move(id, 30)
  run_for(edit leaves, 140)
  [cover] = leaves.covers() else panic("there should be one")
  expect 21_000 <= cover.left <= 22_500 and 37_500 <= cover.right <= 39_000
  run_for(edit leaves, 10)
  expect leaves.covers().is_empty()
}

test "of a heap of leaves, the newest five last, and they slide apart" {
  var leaves = Leaves()
  for _ in 0..8 { _ = leaves.float(0) }
  run_for(edit leaves, 20)
  expect leaves.all.map(leaf => leaf.id) == [4, 5, 6, 7, 8]
  row = leaves.all.sorted_by(leaf => leaf.x)
  for k in 1..5 { expect row[k].x - row[k - 1].x > 13 }
}

test "a leaf lasts two and a half minutes to the tick" {
  var leaves = Leaves()
  _ = leaves.float(0)
  for _ in 1..150 * 60 { leaves.tick(80) }
  expect leaves.all.size == 1
  leaves.tick(80)
  expect leaves.all.is_empty()
}

test "a sixth leaf withers the oldest in five seconds, and a seventh doesn't put that off" {
  var leaves = Leaves()
  for k in 0..5 { _ = leaves.float(F32(k) * 20 - 60) }
  run_for(edit leaves, 10)
  _ = leaves.float(40)
  run_for(edit leaves, 4)
  _ = leaves.float(60)
  expect leaves.all.map(leaf => leaf.x) == [-60, -40, -20, 0, 20, 40, 60]
  run_for(edit leaves, 1)
  expect leaves.all.map(leaf => leaf.x) == [-40, -20, 0, 20, 40, 60]
  run_for(edit leaves, 4)
  expect leaves.all.map(leaf => leaf.x) == [-20, 0, 20, 40, 60]
}
