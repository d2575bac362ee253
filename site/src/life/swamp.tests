// The ways in to a swamp's read-only fields, for other modules' tests. The other helpers are in
// testing/swamps.tests. The swamp's own tests are beside its parts, and in untouched.tests.

pub fn set_fish(edit swamp: Swamp, all: List<Fish>) { swamp.school = school.school_of(all) }

pub fn set_ticks(edit swamp: Swamp, ticks: Int) { swamp.ticks = ticks }

// Puts a gulp in the last minute for each of these rhythms.
pub fn note_gulps(edit swamp: Swamp, rhythms: [Int]) {
  for rhythm in rhythms { swamp.minute.note(rhythm, :gulp(false)) }
}
