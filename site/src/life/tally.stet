// How the fish have fared, together and alone.

// A fish with fewer companions than this is as good as alone. Its companions are whichever fish
// it can see rising or gulping, and needn't be of its company.
pub const least_companions = 3

pub data Record { gulps: Int = 0, taken: Int = 0 }
pub data Tally { together: Record = Record {}, alone: Record = Record {} }

pub fn Tally.record(self, is_alone: Bool) -> edit Record {
  if is_alone { @alone } else { @together }
}

pub spec fn Tally.taken(self) -> Int { @together.taken + @alone.taken }
