import ../testing/swamps { fish_at }

pub fn school_of(all: List<Fish>) -> School { School { fish: all, rng: random.new(1) } }

// Returns the size of the crowd around each fish that surfaces.
fn run_for(edit school: School, seconds: Int, warmth: Warmth = 27) -> List<Int> {
  var crowds = List<Int>()
  for tick in 0..seconds * 60 {
    around = Surroundings { half_width: 80, seconds: F32(tick) / 60 }
    for index in school.tick(warmth, around) { crowds.push(school.companions(index).size) }
  }

  crowds
}

// How much a fish's build differs from its nearest neighbor's, on average. By chance it's a third.
fn mismatch(school: School) -> F32 {
  var total: F32 = 0
  for one in school.fish {
    others = school.fish.filter(other => other.quirk != one.quirk)
    nearest = others.min_by(other => (other.at() - one.at()).length()) else panic("it's alone")
    total += (one.build() - nearest.build()).abs()
  }

  total / F32(school.fish.size)
}

test "strangers sort themselves into a few companies of similar fish, which rise together" {
  set_time_limit(120s)
  var school = School(each(1, 2, 3), 360, 80)
  expect school.census().company_count() == 0 and mismatch(school) > 0.28

  _ = run_for(edit school, 90)
  crowds = run_for(edit school, 30)
  expect 4 <= school.census().company_count() <= 9
  expect mismatch(school) < 0.12
  expect crowds.count(crowd => crowd >= 3) * 10 > crowds.size * 9
  expect crowds.sum() / crowds.size > 25
  expect school.fish.all(one => one.at().x.abs() < 82)
}

test "fish go up far more often in warm water" {
  var cool = School(1, 60, 80), warm = School(1, 60, 80)
  expect run_for(edit warm, 90, warmth: 36).size > 2 * run_for(edit cool, 90, warmth: 20).size
}

test "a fish with air to spare never drifts up to the surface" {
  var school = School(1, 120, 80)
  for tick in 0..3600 {
    before = copy school.fish
    _ = school.tick(27, Surroundings { half_width: 40, seconds: F32(tick) / 60 })
    for index, one in school.fish {
      was = before[index]
      if was.diver.course == :waiting and was.at().y >= 8 { expect one.at().y >= 8 }
    }
  }
}

test "each fish that joins has a rising neighbor within 13 units" {
  var school = School(4, 100, 80), joins = 0
  for tick in 0..1800 {
    before = copy school.fish
    _ = school.tick(36, Surroundings { half_width: 80, seconds: F32(tick) / 60 })
    for index, one in school.fish {
      if before[index].diver.course != :waiting or one.diver.course != :joining { continue }
      expect before.any(
        other => other.diver.is_rising() and (other.at() - one.at()).length() < 13.001
      )
      joins += 1
    }
  }

  expect joins > 100
}

test "about two tempted fish in three notice a rise within a third of a second" {
  var school = School(1, 0, 80), noticed = 0
  for _ in 0..300 {
    // The second fish bolts in the first tick, and the first has a few seconds in hand.
    school.fish = [7_500, 5_001].map(air => fish_at(vec2(0, 45), air: air))
    for _ in 0..=20 {
      _ = school.tick(20, Surroundings { half_width: 80, seconds: 0 })
    }

    if school.fish[0].diver.course == :joining { noticed += 1 }
  }

  // Twenty glances of one in twenty would make it 192, with a standard deviation of 8.
  expect 168 <= noticed <= 216
}

// The proofs allow a fish that never looks up, and one that joins and then hangs where it is,
// luring others up after it.
test "every fish joins a rise sooner or later, and each rise gets to the surface in five seconds" {
  set_time_limit(120s)
  var school = School(each(1, 2), 167, 38)
  var joins = school.fish.map(_ => 0), rising_ticks = school.fish.map(_ => 0)
  for tick in 0..120 * 60 {
    _ = school.tick(36, Surroundings { half_width: 38, seconds: F32(tick) / 60 })
    for index, one in school.fish {
      rising_ticks[index] = if one.diver.is_rising() { rising_ticks[index] + 1 } else { 0 }
      if rising_ticks[index] == 1 and one.diver.course == :joining { joins[index] += 1 }
    }

    expect rising_ticks.all(ticks => ticks < 5 * 60)
  }

  expect joins.all(count => count > 0)
}
