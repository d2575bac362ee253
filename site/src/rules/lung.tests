test "a gulp stops at the lung's capacity" {
  var lung = Lung(20_000, 19_000)
  lung.gulp(600)
  expect lung.air == 19_600 and not lung.is_full()
  lung.gulp(600)
  expect lung.air == 20_000 and lung.is_full()
}

test "the reserve and the joining level each begin at an exact amount" {
  expect Lung(20_000, 5_000).is_at_reserve()
  expect not Lung(20_000, 5_001).is_at_reserve()
  expect Lung(20_000, 11_750).is_nearly_due()
  expect not Lung(20_000, 11_751).is_nearly_due()
}
