// The gulps and catches of the swamp's present second, and of each of the 59 before it.
import ./rhythm { Rhythm }

pub const length = 60

pub type Happening = gulp(is_alone: Bool) | caught

// An event is put down to a rhythm and not to a company, since companies come and go.
pub data Event { second: Int, rhythm: Rhythm, what: Happening }

// `second` is the present one, counted from 0.
pub type Minute { pub readonly second: Int, pub readonly events: List<Event> }
  claim every event in @events { @second - 59 <= event.second <= @second }

pub fn Minute.new() -> Minute { Minute { second: 0, events: [] } }

pub fn Minute.note(edit self, rhythm: Rhythm, what: Happening) {
  claim @second == old @second
  claim @events == old @events + [Event { second: @second, rhythm, what }]

  @events.push(Event { second: @second, rhythm, what })
}

pub fn Minute.begin_next_second(edit self) {
  claim @second == old @second + 1
  claim @events == (old @events).filter(event => event.second >= @second - 59)

  second = @second + 1
  self = Minute { second, events: @events.filter(event => second - event.second < length) }
}
