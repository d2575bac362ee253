test "one neighbor tempts a fish that's almost out of air, but it takes a crowd to tempt it early" {
  here = Place { x: 0, depth: 30_000 }
  (early, late) = (Fish(Diver(20_000, 11_700, here), 0), Fish(Diver(20_000, 6_000, here), 0))
  expect late.is_tempted_by([here]) and not late.is_tempted_by([])
  expect early.is_tempted_by([here; 15]) and not early.is_tempted_by([here; 5])
  expect not early.is_tempted_by([Place { x: 20_000, depth: 30_000 }; 15])
}
