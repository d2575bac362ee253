// What the viewer's pointers do in the swamp.
import shading { Vec2, abs, vec2 }
import ../draw/fish_art { FishArt }
import ../draw/lineup { Lineup }
import ../draw/stage { waterline_at }
import ../life/swamp { Swamp }
import ../life/viewer { Finger, Grip, Thing, Touch }
import ../roll/watch { Watch }

const picking_reach = 8
pub const handle_reach = 4.5

spec fn held_by(swamp: Swamp, finger: Finger) -> Thing? { swamp.viewer.grips.get(finger)?.thing }

// The finger that's leading a fish.
spec fn leader(swamp: Swamp) -> Finger? {
  if swamp.viewer.lead() is none { none } else { swamp.viewer.touch()?.finger }
}

// Whether every finger but this one still holds just what it held, and leads what it led.
spec fn leaves_others_alone(now: Swamp, was: Swamp, finger: Finger) -> Bool {
  keeps_lead = leader(was) is none
    or leader(was) == finger
    or identical(now.viewer.following, was.viewer.following)
  keeps_lead and every other: Finger {
    other == finger or held_by(now, other) == held_by(was, other)
  }
}

fn is_under_water(swamp: Swamp, at: Vec2) -> Bool { at.y > waterline_at(at.x, swamp.seconds()) }

// Where the heron's handle is, when it has one. That's below the roll, and it may dip into the
// water.
pub fn handle_at(swamp: Swamp) -> Vec2 { vec2(swamp.heron.x, 2.5) }

// `handle` is the radius that it's drawn with, if it's there. It also takes a near miss, unless
// that is a press on a fish.
fn is_on_handle(swamp: Swamp, at: Vec2, handle: F32?) -> Bool {
  radius = handle else return false
  distance = (at - handle_at(swamp)).length()
  distance < handle_reach and (distance < radius or not is_on_fish(swamp, at))
}

fn is_on_fish(swamp: Swamp, at: Vec2) -> Bool {
  is_under_water(swamp, at) and swamp.school.fish.any(fish => FishArt(fish).covers(at))
}

// What a press here would take hold of. Leaves float in front of the heron, but behind its handle.
pub fn grip_at(swamp: Swamp, at: Vec2, handle: F32?) -> Grip? {
  offset = swamp.heron.x - at.x
  if is_on_handle(swamp, at, handle) { return Grip { thing: :heron, offset } }

  leaf = swamp.leaves.all.last_where(one => abs(one.x - at.x) < one.radius() and abs(at.y) < 4)
  if leaf is some(found) {
    return Grip { thing: :leaf(found.id), offset: found.x - at.x }
  }

  if abs(offset) < 9 and -32 < at.y < 0 { Grip { thing: :heron, offset } } else { none }
}

// A press under the water picks a fish to follow, unless another finger is leading one. Anywhere
// else, or on the heron's handle, it takes hold of something, and if there's nothing there, that's
// a new leaf. It can't take what another finger is holding. `watch` decides which fish are drawn in
// front.
pub fn press(
  edit swamp: Swamp,
  finger: Finger,
  at: Vec2,
  watch: Watch = Watch(),
  handle: F32? = none,
) {
  claim leaves_others_alone(swamp, old swamp, finger)
  claim swamp.school.has_divers_of((old swamp).school)

  // A press alone leads nothing.
  claim leader(swamp) == if leader(old swamp) == finger { none } else { leader(old swamp) }

  // Under the waterline that's drawn, a press floats no leaf, and takes hold of nothing but the
  // heron's handle. Anywhere else, it picks no fish.
  claim if at.y > waterline_at(at.x, (old swamp).seconds()) {
    identical(swamp.leaves, (old swamp).leaves) and match held_by(swamp, finger) {
      none => true
      some(thing) => thing == :heron
        and handle is not none
        and (at - handle_at(old swamp)).length() < handle_reach
    }
  } else {
    swamp.viewer.followed_index() == (old swamp).viewer.followed_index()
      and swamp.viewer.touch()?.finger != finger
  }

  release(edit swamp, finger)
  if is_under_water(swamp, at) and not is_on_handle(swamp, at, handle) {
    if swamp.viewer.lead() is none { pick_fish(edit swamp, finger, at, watch) }
    return
  }

  grip = grip_at(swamp, at, handle) else Grip { thing: :leaf(swamp.float_leaf(at.x)), offset: 0 }
  if swamp.viewer.is_holding(grip.thing) { return }
  swamp.viewer.grips[finger] = grip
  drag(edit swamp, finger, at)
}

fn pick_fish(edit swamp: Swamp, finger: Finger, at: Vec2, watch: Watch) {
  fish = Lineup(swamp, watch).front_at(at)
    else fish_near(swamp, at)
    else return swamp.viewer.stop_following()
  swamp.viewer.follow(fish, Touch { finger, start: at })
}

fn fish_near(swamp: Swamp, at: Vec2) -> Int? {
  var nearest: Int? = none, least: F32 = picking_reach
  for index, fish in swamp.school.fish {
    distance = (fish.seen_at() - at).length()
    if distance < least { (nearest, least) = (index, distance) }
  }

  nearest
}

pub fn drag(edit swamp: Swamp, finger: Finger, to: Vec2) {
  claim leaves_others_alone(swamp, old swamp, finger)
  claim identical(swamp.school, (old swamp).school)
    and swamp.viewer.followed_index() == (old swamp).viewer.followed_index()

  // Leading begins just when the finger that pressed the fish is three units from where it pressed.
  spec has_tugged = (old swamp).viewer.touch() is some(touch)
    and touch.finger == finger
    and (to - touch.start).length() >= 3
  claim leader(swamp) == if has_tugged { some(finger) } else { leader(old swamp) }
  claim if leader(swamp) == finger { identical(swamp.viewer.lead()?.pointer, some(to)) }

  swamp.viewer.move_touch(finger, to)
  grip = swamp.viewer.grips.get(finger) else return
  match grip.thing {
    :heron => swamp.heron.lead_to(to.x + grip.offset)
    :leaf(id) => swamp.leaves.move(id, to.x + grip.offset)
  }
}

pub fn release(edit swamp: Swamp, finger: Finger) {
  claim leaves_others_alone(swamp, old swamp, finger) and held_by(swamp, finger) is none

  // Letting go ends the leading, and the fish is still followed.
  claim swamp.viewer.touch()?.finger != finger
  claim identical(swamp.school, (old swamp).school)
    and swamp.viewer.followed_index() == (old swamp).viewer.followed_index()

  swamp.viewer.lift(finger)
}
