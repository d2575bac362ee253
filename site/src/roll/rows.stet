// What the roll says of each company, and of the strays.
import ../life/fish { Fish }
import ../life/minute { Event, Happening, Minute }
import ../life/rhythm { Census, Group, Rhythm }
import ../life/school { census_of, group_in }
import ../life/units { ticks_a_second }
import ../rules/lung { reserve }
import ../rules/warmth { Warmth, air_cost }

// The gulps include those that were made alone.
pub data Counts { gulps: Int = 0, alone: Int = 0, caught: Int = 0 }

pub data Row {
  key group: Group,
  fish: Size,
  // This is in seconds, where 0 means now. Strays have no countdown.
  due_in: Int?,
  // There's a bar for each second of the last minute, and the present one is last.
  bars: List<Counts>,
  sums: Counts,
}

spec fn Counts.are_of(self, events: [Event]) -> Bool {
  @gulps == events.count(event => event.what is :gulp(_))
    and @alone == events.count(event => event.what == :gulp(true))
    and @caught == events.count(event => event.what == :caught)
}

spec fn are_bars_of(bars: [Counts], events: [Event], now: Int) -> Bool {
  bars.size == 60 and every k, bar in bars {
    bar.are_of(events.filter(event => event.second == now - 59 + k))
  }
}

// Whether a row has just the fish, gulps and catches of the rhythms that belong in it.
spec fn Row.is_true_to(self, school: [Fish], last: Minute) -> Bool {
  own = last.events.filter(event => group_in(school, event.rhythm) == @group)
  @fish == school.count(fish => group_in(school, fish.rhythm) == @group)
    and @sums.are_of(own)
    and are_bars_of(@bars, own, last.second)
}

// By then some fish that isn't gulping would be at its reserve, and a second sooner none would.
spec fn are_due_in(members: [Fish], warmth: Warmth, seconds: Int) -> Bool {
  a_second = air_cost(warmth) * 60
  below = members.filter(fish => fish.diver.course != :gulping)
  if below.is_empty() { return seconds == 0 }
  seconds >= 0
    and (any fish in below { fish.diver.lung.air - seconds * a_second <= reserve })
    and (seconds == 0
      or every fish in below { fish.diver.lung.air - (seconds - 1) * a_second > reserve })
}

// Whether a row has a countdown just if it's a company's, and for just that company's fish.
spec fn Row.is_timed_by(self, school: [Fish], warmth: Warmth) -> Bool {
  seconds = @due_in else return @group == :strays
  @group != :strays
    and are_due_in(school.filter(fish => group_in(school, fish.rhythm) == @group), warmth, seconds)
}

pub fn rows_for(school: [Fish], last: Minute, warmth: Warmth) -> List<Row> {
  // Every rhythm belongs in exactly one row, even if no fish keeps it any longer. So every fish is
  // counted once, and so is every gulp and catch.
  claim every rhythm: Rhythm {
    any row in result { row.group == group_in(school, rhythm) }
  }

  claim every i, one in result {
    every k, other in result { i == k or one.group != other.group }
  }

  claim every row in result { row.is_true_to(school, last) }

  claim every row in result { row.is_timed_by(school, warmth) }

  // The companies come quickest first, and the strays last.
  claim result.last()?.group == Group.strays
  claim every row in result {
    if row.group is :company(rhythm) { group_in(school, rhythm) == row.group }
  }

  claim every k in 1..result.size {
    if result[k - 1].group is :company(quicker) and result[k].group is :company(slower) {
      quicker < slower
    }
  }

  census = census_of(school)
  groups = census.companies().map(rhythm => Group.company(rhythm)) + [Group.strays]
  groups.map(group => row_for(group, census, school, last, warmth))
}

fn row_for(group: Group, census: Census, school: [Fish], last: Minute, warmth: Warmth) -> Row {
  proved require every rhythm: Rhythm { census.group_of(rhythm) == group_in(school, rhythm) }
  claim result.group == group and result.is_true_to(school, last)
  claim result.is_timed_by(school, warmth)

  members = school.filter(fish => census.group_of(fish.rhythm) == group)
  own = last.events.filter(event => census.group_of(event.rhythm) == group)
  (bars, sums) = count_up(own, last.second)
  due_in = if group == :strays { none } else { some(seconds_until_due(members, warmth)) }
  Row { group, fish: members.size, due_in, bars, sums }
}

// Returns the bars and their sums.
fn count_up(events: [Event], now: Int) -> (List<Counts>, Counts) {
  proved require every event in events { now - 59 <= event.second <= now }
  claim are_bars_of(result.0, events, now) and result.1.are_of(events)

  var bars = List.filled(minute.length, Counts {}), sums = Counts {}
  for done, event in events {
    invariant are_bars_of(bars, events[..done], now) and sums.are_of(events[..done])

    bars[minute.length - 1 - (now - event.second)].add(event.what)
    sums.add(event.what)
  }

  (bars, sums)
}

fn Counts.add(edit self, what: Happening) {
  match what {
    :gulp(is_alone) => {
      @gulps += 1
      if is_alone { @alone += 1 }
    }
    :caught => @caught += 1
  }
}

fn seconds_until_due(members: [Fish], warmth: Warmth) -> Int {
  claim are_due_in(members, warmth, result)

  below = members.filter(fish => fish.diver.course != :gulping)
  lowest = below.map(fish => Int(fish.diver.lung.air)).min() else return 0
  max(lowest - reserve, 0).ceil_div(air_cost(warmth) * ticks_a_second)
}
