// What the viewer makes of one swamp. The swamp knows nothing of it, so it can't affect a fish.
import ../life/fish { Fish }
import ../life/rhythm { Group, Rhythm }
import ../life/school { group_in }
import ../life/swamp { Swamp }
import ../life/units { ticks_a_second }
import ./names { Names }

const notice_ticks = 5 * ticks_a_second

pub type News = broken_up(Rhythm) | fish_caught

// `at` is the swamp's count of ticks when it happened.
pub data Notice { at: Int, news: News }

pub type Watch {
  pub readonly names: Names,
  // The row of the roll that the viewer is following. The swamp keeps which fish they're following.
  pub readonly chosen_row: Group?,
  pub readonly notices: List<Notice>,
}

pub fn Watch.new() -> Watch { Watch { names: Names(), chosen_row: none, notices: [] } }

// Choosing the row that's being followed lets go of it.
pub fn Watch.choose(edit self, group: Group) {
  @chosen_row = if @chosen_row == group { none } else { some(group) }
}

spec fn ticked(swamp: Swamp) -> Swamp {
  var later = swamp
  later.tick()
  later
}

// A company can form and break up within one frame, so this looks after every tick.
pub fn Watch.tick(edit self, edit swamp: Swamp) {
  spec was = old self

  // Watching changes nothing. Whichever row is followed, the swamp gets just its usual tick.
  claim identical(swamp, ticked(old swamp))

  // A rhythm is named just when it first has a company, and keeps that name.
  claim @names.keeps(was.names)
  claim every rhythm: Rhythm {
    @names.has(rhythm) == (was.names.has(rhythm) or group_in(swamp.school.fish, rhythm) != :strays)
  }

  // Following ends just when its company falls below ten, and the viewer is told.
  claim if was.chosen_row is some(:company(rhythm))
      and group_in(swamp.school.fish, rhythm) == :strays {
    @chosen_row is none and @notices.has(Notice { at: swamp.ticks, news: :broken_up(rhythm) })
  } else {
    @chosen_row == was.chosen_row
  }

  // The viewer is told when their fish is caught. A notice stays for 300 ticks, and none is made
  // up.
  claim @notices.has(Notice { at: swamp.ticks, news: :fish_caught })
    or not ((old swamp).viewer.followed_index() is some(index) and swamp.has_just_caught(index))
  claim every notice in was.notices {
    @notices.has(notice) == (swamp.ticks - notice.at < 300) or notice.at == swamp.ticks
  }

  claim every notice in @notices {
    was.notices.has(notice) or match notice.news {
      :fish_caught =>
        (old swamp).viewer.followed_index() is some(index) and swamp.has_just_caught(index)
      :broken_up(rhythm) => was.chosen_row == Group.company(rhythm) and @chosen_row is none
    }
  }

  had_fish = swamp.viewer.followed_index() is not none
  swamp.tick()
  now = swamp.ticks
  @notices.retain(notice => now - notice.at < notice_ticks)

  // In a tick, nothing but a catch ends the following of a fish.
  if had_fish and swamp.viewer.followed_index() is none {
    @notices.push(Notice { at: now, news: :fish_caught })
  }

  companies = swamp.school.census().companies()
  @names.give(companies)
  if @chosen_row is some(:company(rhythm)) and not companies.has(rhythm) {
    @chosen_row = none
    @notices.push(Notice { at: now, news: :broken_up(rhythm) })
  }
}

// Returns none if the fish is a stray.
pub fn Watch.company_name(self, swamp: Swamp, fish: Fish) -> Text? {
  group = swamp.school.census().group_of(fish.rhythm)
  if group == :strays { none } else { some(@names.of(group)) }
}

pub type Prominence = dim | plain | bright

// How each fish is to be drawn.
pub fn Watch.prominences(self, swamp: Swamp) -> List<Prominence> {
  // A fish is dimmed just when another row is followed, and it isn't the viewer's own fish.
  claim result.size == swamp.school.fish.size
  claim every index, fish in swamp.school.fish {
    (result[index] == :dim)
      == (@chosen_row is not none
        and @chosen_row != group_in(swamp.school.fish, fish.rhythm)
        and swamp.viewer.followed_index() != index)
  }

  group = @chosen_row else return List.filled(swamp.school.fish.size, Prominence.plain)
  census = swamp.school.census()
  var all = List<Prominence>()
  for index, fish in swamp.school.fish {
    is_followed = swamp.viewer.followed_index() == index or census.group_of(fish.rhythm) == group
    all.push(if is_followed { :bright } else { :dim })
  }

  all
}
