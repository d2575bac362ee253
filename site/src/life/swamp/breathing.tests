test "each fish's use of air follows the water's temperature from the very next tick" {
  var swamp = Swamp(1, 10)
  for (warmth, cost) in [(27, 15), (36, 24), (20, 8)] {
    swamp.warmth = warmth
    before = swamp.school.fish.map(fish => fish.diver.lung.air - cost)
    swamp.tick()
    expect swamp.school.fish.map(fish => fish.diver.lung.air) == before
  }
}
