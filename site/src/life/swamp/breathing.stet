// What `Swamp.tick` claims of the fish. In each of these, `was` is the swamp a tick earlier.
part of swamp

// Each fish gets a single `Diver.tick`, in water as warm as the viewer has made it, unless it's
// caught. So all that's claimed of that is true of every fish in the swamp.
spec fn Swamp.ticks_each_fish_once(self, was: Swamp) -> Bool {
  every index, fish in @school.fish {
    if @has_just_caught(index) {
      fish.diver.is_newcomer_for(was.school.fish[index].diver)
    } else {
      was.school.ticks_to(index, was.warmth, was.viewer.lead()?.fish, fish.diver)
    }
  }
}

// Unless a fish was gulping at the surface, it pays what this water costs.
spec fn Swamp.gives_no_air_for_nothing(self, was: Swamp) -> Bool {
  every index, fish in @school.fish {
    before = was.school.fish[index].diver
    has_gulped = before.course == :gulping and before.place.depth == 0
    @has_just_caught(index)
      or has_gulped
      or fish.diver.lung.air == before.lung.air - air_cost(was.warmth)
  }
}

// No fish is lured up by a rise that isn't there, or while it's frightened.
spec fn Swamp.lures_no_fish_up(self, was: Swamp) -> Bool {
  every index, fish in @school.fish {
    before = was.school.fish[index]
    if before.diver.course == :waiting
        and fish.diver.course != :waiting
        and fish.diver.lung.air > reserve {
      before.fright_ticks <= 0 and any other in was.school.fish {
        other.diver.course is :joining | :bolting and fish.diver.place.can_see(other.diver.place)
      }
    }
  }
}

// A fish that's led takes no part in a rise unless it must, and can't be kept from its air.
spec fn Swamp.sends_a_led_fish_up_just_when_it_must(self, was: Swamp) -> Bool {
  every index, fish in @school.fish {
    before = was.school.fish[index].diver
    if was.viewer.lead()?.fish == index and not @has_just_caught(index) {
      if before.course == :gulping {
        fish.diver.place.depth == 0
      } else if fish.diver.lung.air > reserve {
        fish.diver.course == :waiting
      } else {
        fish.diver.course is :bolting | :gulping
      }
    }
  }
}
