// The heron's hunt, and then what `Swamp.tick` claims of it. In those, `was` is the swamp a tick
// earlier.
part of swamp

fn Swamp.hunt(edit self) {
  claim @school.fish.size == old @school.fish.size and @warmth == old @warmth
  claim every index, fish in @school.fish {
    was = old @school.fish[index].diver
    if @has_just_caught(index) { fish.diver.is_newcomer_for(was) } else { fish.diver == was }
  }

  claim @strikes_just_at_exposed_fish()
  claim @runs_each_act_its_time(old self)
  claim @is_followed_until_caught(old self)
  claim @catches_only_exposed_prey(old self, old @school)
  claim @has_noted_since(old @minute.events, old @tally)

  if @heron.tick(@half_width, @viewer.is_holding(:heron)) { @land_strike(@rng.below(100)) }
  if @heron.act == :watching { @choose_prey() }

  // The shadow of open wings reaches all the way to the bed, but a led fish pays it no heed.
  if @heron.spread > 0.5 {
    @school.frighten(vec2(@heron.x, 20), vec2(20, 50), spared: @viewer.lead()?.fish)
  }
}

fn Swamp.choose_prey(edit self) {
  proved require @heron.act == :watching

  // It strikes just when there's an exposed fish, and at one that is.
  claim if @heron.act == :watching {
    every fish in @school.fish { not @exposes(fish.diver) }
  } else {
    @heron.act == :striking and @exposes(@school.fish[@heron.prey.index].diver)
  }

  peril = @peril()
  index = @school.fish.find_where(fish => peril.threatens(fish.diver)) else return
  fish = @school.fish[index]
  @heron.strike(Prey { index, at: fish.seen_at(), build: fish.build() })
}

// By now the fish may have dived, or slipped under a leaf.
fn Swamp.land_strike(edit self, luck: Percent) {
  proved require @heron.act == :recovering
  spec was = old self
  spec prey = was.heron.prey.index

  // Where it's exposed, the odds are those of its real companions, as if nothing else were there.
  claim @has_just_caught(prey)
    == (was.exposes(was.school.fish[prey].diver)
      and luck < peril.odds(was.school.companion_count(prey)))

  (index, at) = (@heron.prey.index, @heron.beak_at())
  fish = @school.fish[index]
  if @peril().catches(fish.diver, @school.companions(index).size, luck) {
    @tally.record(fish.was_alone).taken += 1
    @minute.note(fish.rhythm, :caught)
    @heron.begin(:swallowing)
    if @viewer.followed_index() == index { @viewer.stop_following() }
    @school.replace(index, @half_width)
  }

  @school.frighten(at, vec2(8, 5))
  @splash(at, 20, 30)
}

fn Swamp.peril(self) -> Peril {
  Peril { heron: to_across(@heron.x), covers: @leaves.covers() }
}

// Whether the heron has just this moment caught the fish at this index.
pub spec fn Swamp.has_just_caught(self, index: Int) -> Bool {
  @heron.act == :swallowing and @heron.ticks_in_act == 0 and @heron.prey.index == index
}

// Whether this fish is gulping within reach of where the heron is now, and under none of the
// leaves.
spec fn Swamp.exposes(self, diver: Diver) -> Bool {
  diver.course == :gulping
    and (diver.place.x - to_across(@heron.x)).abs() <= peril.reach
    and every leaf in @leaves.all { not leaf.is_over(diver.place.x) }
}

// A strike begins only at an exposed fish, and the heron never just watches while there's one.
spec fn Swamp.strikes_just_at_exposed_fish(self) -> Bool {
  match @heron.act {
    :striking => @heron.ticks_in_act != 0 or @exposes(@school.fish[@heron.prey.index].diver)
    :watching => every fish in @school.fish { not @exposes(fish.diver) }
    :swallowing | :recovering => true
  }
}

// Each act runs its time with the same prey, so a strike never passes to another fish, and the
// heron always gets back to the hunt.
spec fn Swamp.runs_each_act_its_time(self, was: Swamp) -> Bool {
  if was.heron.ticks_in_act + 1 < was.heron.act.ticks {
    @heron.act == was.heron.act
      and @heron.ticks_in_act == was.heron.ticks_in_act + 1
      and @heron.prey.index == was.heron.prey.index
  } else {
    @heron.ticks_in_act == 0
      and (@heron.act is :swallowing | :recovering) == (was.heron.act == :striking)
  }
}

// The viewer goes on following the same fish until it's caught, and never follows its newcomer.
// The same goes for leading.
spec fn Swamp.is_followed_until_caught(self, was: Swamp) -> Bool {
  if was.viewer.followed_index() is some(index) and @has_just_caught(index) {
    @viewer.following is none
  } else {
    identical(@viewer.following, was.viewer.following)
  }
}

// A fish is caught only by a strike at it, and only if it's still exposed once everything has
// moved. `moved` is the school after its one move in the tick, before any newcomer is in it.
spec fn Swamp.catches_only_exposed_prey(self, was: Swamp, moved: School) -> Bool {
  every index, fish in moved.fish {
    if @has_just_caught(index) {
      was.heron.act == :striking and was.heron.prey.index == index and @exposes(fish.diver)
    }
  }
}

// A strike lands once, in the tick in which its time is up.
spec fn Swamp.is_strike_due(self) -> Bool {
  @heron.act == :striking and @heron.ticks_in_act + 1 >= @heron.act.ticks
}

// The heron is held just when some finger has it.
spec fn Swamp.has_finger_on_heron(self) -> Bool {
  any _, grip in @viewer.grips { grip.thing == :heron }
}
