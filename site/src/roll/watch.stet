// What the viewer makes of one swamp. The swamp knows nothing of it, so it can't affect a fish.
import ../life/rhythm { Group }
import ../life/swamp { Swamp }
import ./names { Names }

pub type Watch { pub readonly names: Names, pub readonly followed: Group? }

pub fn Watch.new() -> Watch { Watch { names: Names(), followed: none } }

// Choosing the row that's being followed lets go of it.
pub fn Watch.choose(edit self, group: Group) {
  @followed = if @followed == group { none } else { some(group) }
}

// A company can form and break up within one frame, so this looks after every tick.
pub fn Watch.tick(edit self, edit swamp: Swamp) {
  swamp.tick()
  companies = swamp.school.census().companies()
  for rhythm in companies { @names.give(rhythm) }
  if @followed is some(:company(rhythm)) and not companies.has(rhythm) { @followed = none }
}

pub type Prominence = dim | plain | bright

// How each fish is to be drawn.
pub fn Watch.prominences(self, swamp: Swamp) -> List<Prominence> {
  group = @followed else return List.filled(swamp.school.fish.size, Prominence.plain)
  census = swamp.school.census()
  var all = List<Prominence>()
  for index, fish in swamp.school.fish {
    is_followed = swamp.followed == index or census.group_of(fish.rhythm) == group
    all.push(if is_followed { :bright } else { :dim })
  }

  all
}
