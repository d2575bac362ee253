// How a swamp fares when nobody touches it.
import ../rules/warmth { Warmth }
import ../testing/swamps { run_for }
import ./swamp { Swamp }
import ./tally

test "a gulp alone is several times as risky as one in company, and the swamp never empties" {
  set_time_limit(120s)
  var swamp = Swamp(each(1, 2), 40)
  lungs = swamp.school.fish.map(fish => fish.diver.lung.capacity)
  run_for(edit swamp, 400s)

  (together, alone) = (swamp.tally.together, swamp.tally.alone)
  expect together.taken > 0 and together.gulps > 10 * alone.gulps
  expect alone.taken * together.gulps > 5 * together.taken * alone.gulps
  expect swamp.school.fish.map(fish => fish.diver.lung.capacity) == lungs
}

test "companies form, and nine gulps in ten are in company, at the extremes of width and warmth" {
  set_time_limit(120s)
  (half_width, warmth) = each((38, 20), (38, 36), (160, 20), (160, 36), (260, 20), (260, 36))
  var swamp = Swamp(1, F32(half_width))
  swamp.warmth = Warmth(warmth)
  run_for(edit swamp, 120s)
  expect 3 <= swamp.school.census().company_count() <= 9
  early = copy swamp.tally
  run_for(edit swamp, 60s)
  (together, alone) = (swamp.tally.together, swamp.tally.alone)
  expect together.gulps - early.together.gulps > 9 * (alone.gulps - early.alone.gulps)
}

// Only a change to how fish live should move the figures of these two.
test "the first swamp in a window of 1280 by 720 always lives the same first 100 seconds" {
  set_time_limit(120s)
  var swamp = Swamp(1, 92.44444)
  run_for(edit swamp, 100s)
  all = swamp.school.fish
  expect swamp.tally.together == tally.Record { gulps: 1983, taken: 6 }
  expect swamp.tally.alone == tally.Record { gulps: 47, taken: 2 }
  expect all.sum(fish => fish.diver.place.x) == -12_831_663
  expect all.sum(fish => fish.diver.place.depth) == 11_223_027
  expect all.sum(fish => fish.diver.lung.air) == 6_703_290
  expect all.sum(fish => fish.rhythm) == 10_041_712
}

test "the first swamp in a window three times as wide as it's high always lives the same first minute" {
  set_time_limit(120s)
  var swamp = Swamp(1, 156)
  run_for(edit swamp, 60s)
  all = swamp.school.fish
  gulps = [swamp.tally.together.gulps, swamp.tally.alone.gulps]
  sums = [all.sum(fish => fish.diver.place.x), all.sum(fish => fish.diver.lung.air)]
  expect (all.size, gulps, sums) == (500, [1520, 37], [-8_959_891, 9_000_755])
}
