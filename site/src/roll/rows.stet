// What the roll says of each company, and of the strays.
import ../life/fish { Fish }
import ../life/minute { Event, Happening, Minute }
import ../life/rhythm { Census, Group }
import ../life/units { ticks_a_second }
import ../rules/lung { reserve }
import ../rules/warmth { Warmth, air_cost }

// The gulps include those that were made alone.
pub data Counts { gulps: Int = 0, alone: Int = 0, caught: Int = 0 }

pub data Row {
  key group: Group,
  fish: Size,
  // This is in seconds, where 0 means now. Strays have no countdown.
  due_in: Int?,
  // There's a bar for each second of the last minute, and the present one is last.
  bars: List<Counts>,
  sums: Counts,
}

pub fn rows_for(school: [Fish], last: Minute, warmth: Warmth) -> List<Row> {
  census = Census(school.map(fish => fish.rhythm))
  groups = census.companies().map(rhythm => Group.company(rhythm)) + [Group.strays]
  groups.map(group => row_for(group, census, school, last, warmth))
}

fn row_for(group: Group, census: Census, school: [Fish], last: Minute, warmth: Warmth) -> Row {
  members = school.filter(fish => census.group_of(fish.rhythm) == group)
  var bars = List.filled(minute.length, Counts {}), sums = Counts {}
  for event in last.events {
    if census.group_of(event.rhythm) == group {
      bars[minute.length - 1 - (last.second - event.second)].add(event.what)
      sums.add(event.what)
    }
  }

  due_in = if group == :strays { none } else { some(seconds_until_due(members, warmth)) }
  Row { group, fish: members.size, due_in, bars, sums }
}

fn Counts.add(edit self, what: Happening) {
  match what {
    :gulp(is_alone) => {
      @gulps += 1
      if is_alone { @alone += 1 }
    }
    :caught => @caught += 1
  }
}

fn seconds_until_due(members: [Fish], warmth: Warmth) -> Int {
  below = members.filter(fish => fish.diver.course != :gulping)
  lowest = below.map(fish => Int(fish.diver.lung.air)).min() else return 0
  max(lowest - reserve, 0).ceil_div(air_cost(warmth) * ticks_a_second)
}
