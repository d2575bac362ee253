// What's under a press. The mouse's cursor goes by this too.
import shading { Vec2, abs, vec2 }
import ../draw/fish_art { FishArt }
import ../draw/lineup { Lineup }
import ../draw/stage { waterline_at }
import ../life/swamp { Swamp }
import ../life/viewer { Grip }
import ../roll/watch { Watch }

// The heron is taken this far to either side of its middle, from the surface up to this height.
const heron_reach = 9
const heron_height = 32

// A leaf is taken this far above or below the surface.
const leaf_reach = 4

// The handle takes a near miss this far from its middle, and so does a fish.
pub const handle_reach = 4.5
const fish_reach = 8

// The heron has a handle while the roll hides it. `radius` is the one that it's drawn with.
pub type Handle = hidden | shown(radius: F32)

// This is below the roll, and the handle may dip into the water.
pub fn handle_at(swamp: Swamp) -> Vec2 { vec2(swamp.heron.x, 2.5) }

// `open_air` is anywhere above the waterline where there's nothing to take hold of.
pub type Target = thing(Grip) | water | open_air

// From the front to the back, there's the heron's handle, the water, the leaves and the heron.
pub fn target_at(swamp: Swamp, handle: Handle, at: Vec2) -> Target {
  heron = Grip { thing: :heron, offset: swamp.heron.x - at.x }
  if is_on_handle(swamp, handle, at) { return :thing(heron) }
  if is_under_water(swamp, at) { return :water }

  leaf = swamp.leaves.all.last_where(one => abs(one.x - at.x) < one.radius())
  if leaf is some(found) and abs(at.y) < leaf_reach {
    return :thing(Grip { thing: :leaf(found.id), offset: found.x - at.x })
  }

  is_on_heron = abs(heron.offset) < heron_reach and -heron_height < at.y < 0
  if is_on_heron { :thing(heron) } else { :open_air }
}

fn is_under_water(swamp: Swamp, at: Vec2) -> Bool { at.y > waterline_at(at.x, swamp.seconds()) }

// A near miss counts, unless it's on a fish under the water.
fn is_on_handle(swamp: Swamp, handle: Handle, at: Vec2) -> Bool {
  :shown(radius) = handle else return false
  distance = (at - handle_at(swamp)).length()
  distance < handle_reach and (distance < radius or not is_on_fish(swamp, at))
}

fn is_on_fish(swamp: Swamp, at: Vec2) -> Bool {
  is_under_water(swamp, at) and swamp.school.fish.any(fish => FishArt(fish).covers(at))
}

// The index of the fish that a press in the water picks: the one that's drawn in front there, or
// else the nearest in reach. `target_at` leaves this out, since the cursor asks that in every
// frame.
pub fn fish_to_pick(swamp: Swamp, watch: Watch, at: Vec2) -> Int? {
  if Lineup(swamp, watch).front_at(at) is some(index) { return index }

  var nearest: Int? = none, least: F32 = fish_reach
  for index, fish in swamp.school.fish {
    distance = (fish.seen_at() - at).length()
    if distance < least { (nearest, least) = (index, distance) }
  }

  nearest
}
