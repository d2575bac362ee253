// The order in which the fish are painted. Both the picture and a press go by it.
import shading { Vec2 }
import ../life/swamp { Swamp }
import ../roll/watch { Watch }
import ./fish_art { FishArt }

// `order` has the index of every fish, from the back to the front. Then it has the followed fish
// again, which is painted a second time, over its spotlight.
pub type Lineup { art: List<FishArt>, order: List<Int> }

// Fish that stand out are in front of the rest, and otherwise near ones are in front of far ones.
pub fn Lineup.new(swamp: Swamp, watch: Watch) -> Lineup {
  prominences = watch.prominences(swamp)
  art = List.filled_by(prominences.size, k => FishArt(swamp.school.fish[k], prominences[k]))
  var order: List<Int> = List.filled_by(art.size, k => k)
  order.sort_by(k => art[k].emphasis - art[k].distance)
  if swamp.viewer.followed_index() is some(index) { order.push(index) }
  Lineup { art, order }
}

// Every fish, from the back to the front.
pub fn Lineup.school(self) -> List<FishArt> { @order[..@art.size].map(index => @art[index]) }

pub fn Lineup.spotlit(self) -> FishArt? { @art[try @order.get(@art.size)] }

// The index of the fish that's painted last at this place, if any is painted there.
pub fn Lineup.front_at(self, at: Vec2) -> Int? {
  @order.last_where(index => @art[index].covers(at))
}
