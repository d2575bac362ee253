// Whether fewer than three others are rising or gulping within 13,000 grains of this fish.
fn seems_alone(fish: [Fish], index: Int) -> Bool {
  here = fish[index].diver.place
  var others = 0
  for k, other in fish {
    (across, down) = (other.diver.place.x - here.x, other.diver.place.depth - here.depth)
    is_near = across * across + down * down <= 169_000_000
    if k != index and is_near and other.diver.course != :waiting { others += 1 }
  }

  others < 3
}

// The last line makes sure that the two were compared through at least three catches of each kind.
// This seed happens to give that many, so if a change to how fish live fails just that line, try
// another seed.
test "the tally is what someone who watched every fish would have counted" {
  set_time_limit(120s)
  var swamp = Swamp(1, 40), counted = Tally {}
  swamp.warmth = 36
  var came_up_alone = swamp.school.fish.map(_ => false)
  for _ in 0..120 * 60 {
    before = copy swamp.school.fish
    swamp.tick()
    for index, fish in swamp.school.fish {
      was_gulping = before[index].diver.course == :gulping
      if fish.diver.course == :gulping and not was_gulping {
        came_up_alone[index] = seems_alone(swamp.school.fish, index)
        if came_up_alone[index] { counted.alone.gulps += 1 } else { counted.together.gulps += 1 }
      }

      // Only a newcomer can be on the bed a tick after there was a gulp in its place.
      if was_gulping and fish.at().y == 50 {
        if came_up_alone[index] { counted.alone.taken += 1 } else { counted.together.taken += 1 }
      }
    }

    expect swamp.tally == counted
  }

  expect counted.alone.taken >= 3 and counted.together.taken >= 3
}

// The scenery's clock starts again after two hours, and the minute mustn't.
test "the minute is what someone who watched every fish would have noted" {
  set_time_limit(120s)
  start = each(0, 7_170)
  var swamp = Swamp(1, 40), noted = List<minute.Event>()
  (swamp.warmth, swamp.ticks) = (36, start * 60)
  for _ in 0..start { swamp.minute.begin_next_second() }
  for tick in start * 60 + 1..=(start + 150) * 60 {
    (before, second) = (copy swamp.school.fish, tick / 60)
    swamp.tick()
    for index, fish in swamp.school.fish {
      if fish.diver.course == :gulping and before[index].diver.course != :gulping {
        is_alone = seems_alone(swamp.school.fish, index)
        noted.push(minute.Event { second, rhythm: fish.rhythm, what: :gulp(is_alone) })
      }
    }

    for index, fish in swamp.school.fish {
      if before[index].diver.course == :gulping and fish.at().y == 50 {
        noted.push(minute.Event { second, rhythm: before[index].rhythm, what: :caught })
      }
    }

    expect swamp.minute.events == noted.filter(event => event.second > second - 60)
  }

  expect noted.size > swamp.minute.events.size
  expect noted.any(event => event.what == :caught) and noted.any(event => event.what == :gulp(true))
}
