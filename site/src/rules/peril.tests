import ./place { Place }

fn gulping_at(x: Across) -> Diver {
  surface = Place { x, depth: 0 }
  var diver = Diver(20_000, 0, surface)
  diver.tick(27, surface, [], false)
  diver
}

test "the heron threatens a gulp that's in reach and in the open" {
  peril = Peril { heron: 10_000, covers: [Cover { left: 0, right: 4_000 }] }
  expect peril.threatens(gulping_at(each(-5_000, -1, 4_001, 25_000)))
  expect not peril.threatens(gulping_at(each(-5_001, 0, 4_000, 25_001)))
}

test "three strikes in four take a lone fish, and few take one from a crowd" {
  (companions, percent) = each((0, 75), (3, 31), (30, 7))
  peril = Peril { heron: 0, covers: [] }
  expect peril.catches(gulping_at(0), companions, percent - 1)
  expect not peril.catches(gulping_at(0), companions, percent)
}
