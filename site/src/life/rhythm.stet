// A rhythm is the amount of air that a fish expects to spend between breaths. Fish pick them up
// from each other, and those that share one swim together as a company.
import ../rules/lung { Capacity, reserve }

pub type Rhythm = Int

// The rhythm of a fish that always waits for its reserve.
pub fn natural(capacity: Capacity) -> Rhythm { capacity - reserve }

// A lung can keep a rhythm that's within about a sixth of its own. So when the smallest fish of a
// company has to go up, even the largest is usually due.
pub fn suits(rhythm: Rhythm, capacity: Capacity) -> Bool {
  rhythm * 11 <= natural(capacity) * 13 and natural(capacity) * 11 <= rhythm * 13
}

// Each fish is in its rhythm's company if there is one, and is otherwise among the strays.
pub type Group = company(Rhythm) | strays

// A company is ten or more fish that keep the same rhythm.
const least_members = 10

// How many fish keep each rhythm.
pub type Census { members: Map<Rhythm, Int> }

pub fn Census.new(rhythms: [Rhythm]) -> Census {
  claim every rhythm: Rhythm {
    result.size_of(rhythm) == rhythms.count(one => one == rhythm)
  }

  var members = Map<Rhythm, Int>()
  for rhythm in rhythms { members.get_or_insert(rhythm, 0) += 1 }
  Census { members }
}

pub fn Census.size_of(self, rhythm: Rhythm) -> Int { @members.get(rhythm) else 0 }

pub fn Census.company_count(self) -> Size { @members.count((_, size) => size >= least_members) }

// The rhythm of each company, quickest first.
pub fn Census.companies(self) -> List<Rhythm> {
  claim every rhythm: Rhythm { result.has(rhythm) == (@size_of(rhythm) >= 10) }
  claim every later in 0..result.size {
    every earlier in 0..later { result[earlier] < result[later] }
  }

  @members.keys().filter(rhythm => @size_of(rhythm) >= least_members).sorted()
}

pub fn Census.group_of(self, rhythm: Rhythm) -> Group {
  if @size_of(rhythm) >= least_members { :company(rhythm) } else { :strays }
}

// There's safety in numbers, so a fish goes over to the largest company that it has surfaced with
// and can keep time with.
pub fn Census.best_for(self, own: Rhythm, capacity: Capacity, companions: [Rhythm]) -> Rhythm {
  var best = own
  for rhythm in companions {
    if suits(rhythm, capacity) and @size_of(rhythm) >= @size_of(best) { best = rhythm }
  }

  best
}
