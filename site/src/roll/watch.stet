// What the viewer makes of one swamp. The swamp knows nothing of it, so it can't affect a fish.
import ../life/fish { Fish }
import ../life/rhythm { Group, Rhythm }
import ../life/swamp { Swamp }
import ../life/units { ticks_a_second }
import ./names { Names }

const notice_ticks = 5 * ticks_a_second

pub type News = broken_up(Rhythm) | fish_caught

// `at` is the swamp's count of ticks when it happened.
pub data Notice { at: Int, news: News }

pub type Watch {
  pub readonly names: Names,
  pub readonly followed: Group?,
  pub readonly notices: List<Notice>,
}

pub fn Watch.new() -> Watch { Watch { names: Names(), followed: none, notices: [] } }

// Choosing the row that's being followed lets go of it.
pub fn Watch.choose(edit self, group: Group) {
  @followed = if @followed == group { none } else { some(group) }
}

// A company can form and break up within one frame, so this looks after every tick.
pub fn Watch.tick(edit self, edit swamp: Swamp) {
  had_fish = swamp.followed is not none
  swamp.tick()
  now = swamp.ticks
  @notices.retain(notice => now - notice.at < notice_ticks)

  // In a tick, nothing but a catch ends the following of a fish.
  if had_fish and swamp.followed is none { @notices.push(Notice { at: now, news: :fish_caught }) }

  companies = swamp.school.census().companies()
  for rhythm in companies { @names.give(rhythm) }
  if @followed is some(:company(rhythm)) and not companies.has(rhythm) {
    @followed = none
    @notices.push(Notice { at: now, news: :broken_up(rhythm) })
  }
}

// Returns none if the fish is a stray.
pub fn Watch.company_name(self, swamp: Swamp, fish: Fish) -> Text? {
  group = swamp.school.census().group_of(fish.rhythm)
  if group == :strays { none } else { some(@names.of(group)) }
}

pub type Prominence = dim | plain | bright

// How each fish is to be drawn.
pub fn Watch.prominences(self, swamp: Swamp) -> List<Prominence> {
  group = @followed else return List.filled(swamp.school.fish.size, Prominence.plain)
  census = swamp.school.census()
  var all = List<Prominence>()
  for index, fish in swamp.school.fish {
    is_followed = swamp.followed == index or census.group_of(fish.rhythm) == group
    all.push(if is_followed { :bright } else { :dim })
  }

  all
}
