import ../testing/swamps { fish_at }

test "one neighbor tempts a fish that's almost out of air, but it takes a crowd to tempt it early" {
  here = Place { x: 0, depth: 30_000 }
  early = fish_at(to_point(here), air: 11_700, capacity: 20_000)
  late = fish_at(to_point(here), air: 6_000, capacity: 20_000)
  expect late.is_tempted_by([here]) and not late.is_tempted_by([])
  expect early.is_tempted_by([here; 15]) and not early.is_tempted_by([here; 5])
  expect not early.is_tempted_by([Place { x: 20_000, depth: 30_000 }; 15])
}
