// What `Swamp.tick` claims of the tally and the minute. The minute gains just the gulps and catches
// that the tally does, and loses just what's too old.
part of swamp

// The second that the next tick falls in.
spec fn Swamp.next_second(self) -> Int {
  @minute.second + if (@ticks + 1) % 60 == 0 { 1 } else { 0 }
}

// The events that won't be too old by then.
spec fn Swamp.events_to_keep(self) -> [Event] {
  @minute.events.filter(event => event.second >= @next_second() - 59)
}

// Each catch is counted once, and nothing else is.
spec fn Swamp.counts_each_catch_once(self, was: Swamp) -> Bool {
  @tally.taken() == was.tally.taken() + if @has_just_caught(@heron.prey.index) { 1 } else { 0 }
}

// Whether the minute has these events, and after them one for each that the tally has gained.
spec fn Swamp.has_noted_since(self, events: [Event], before: Tally) -> Bool {
  added = @minute.events[min(events.size, @minute.events.size)..]
  @minute.events == events + added
    and added.count(one => one.what == :gulp(false))
      == @tally.together.gulps - before.together.gulps
    and added.count(one => one.what == :gulp(true)) == @tally.alone.gulps - before.alone.gulps
    and added.count(one => one.what == :caught) == @tally.taken() - before.taken()
}

proof fn notes_add_up(events: [Event], before: Tally, earlier: Swamp, later: Swamp) {
  require earlier.has_noted_since(events, before)
  require later.has_noted_since(earlier.minute.events, earlier.tally)
  claim later.has_noted_since(events, before)
}
