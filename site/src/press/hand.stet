// What the viewer's pointers do in the swamp.
import shading { Vec2 }
import ../draw/stage { waterline_at }
import ../life/swamp { Swamp }
import ../life/viewer { Finger, Grip, Thing, Touch }
import ../roll/watch { Watch }
import ./target { Handle, fish_to_pick, handle_at, handle_reach, target_at }

spec fn held_by(swamp: Swamp, finger: Finger) -> Thing? { swamp.viewer.grips.get(finger)?.thing }

spec fn followed(swamp: Swamp) -> Int? { swamp.viewer.followed_index() }

// The finger that's leading a fish.
spec fn leader(swamp: Swamp) -> Finger? {
  if swamp.viewer.lead() is none { none } else { swamp.viewer.touch()?.finger }
}

// Whether every finger but this one still holds just what it held, and leads what it led.
spec fn leaves_others_alone(now: Swamp, was: Swamp, finger: Finger) -> Bool {
  keeps_lead = leader(was) is none
    or leader(was) == finger
    or identical(now.viewer.following, was.viewer.following)
  keeps_lead and every other: Finger {
    other == finger or held_by(now, other) == held_by(was, other)
  }
}

// A press in the water picks a fish to follow, unless another finger is leading one. A press on a
// thing takes hold of it, and one in the open air floats a new leaf and takes hold of that.
pub fn press(edit swamp: Swamp, finger: Finger, at: Vec2, watch: Watch, handle: Handle) {
  claim leaves_others_alone(swamp, old swamp, finger)
  claim swamp.school.has_divers_of((old swamp).school)

  // A press alone leads nothing.
  claim leader(swamp) == if leader(old swamp) == finger { none } else { leader(old swamp) }

  // Under the waterline that's drawn, a press floats no leaf, and takes hold of nothing but the
  // heron's handle. Anywhere else, it picks no fish.
  claim if at.y > waterline_at(at.x, (old swamp).seconds()) {
    identical(swamp.leaves, (old swamp).leaves) and match held_by(swamp, finger) {
      none => true
      some(thing) => thing == :heron
        and handle is :shown(_)
        and (at - handle_at(old swamp)).length() < handle_reach
    }
  } else {
    followed(swamp) == followed(old swamp) and swamp.viewer.touch()?.finger != finger
  }

  release(edit swamp, finger)
  match target_at(swamp, handle, at) {
    :water => if swamp.viewer.lead() is none { pick_fish(edit swamp, finger, at, watch) }
    :thing(grip) => take_hold(edit swamp, finger, at, grip)
    :open_air => {
      leaf = swamp.float_leaf(at.x)
      take_hold(edit swamp, finger, at, Grip { thing: :leaf(leaf), offset: 0 })
    }
  }
}

fn pick_fish(edit swamp: Swamp, finger: Finger, at: Vec2, watch: Watch) {
  fish = fish_to_pick(swamp, watch, at) else return swamp.viewer.stop_following()
  swamp.viewer.follow(fish, Touch { finger, start: at })
}

// A finger can't take what another is holding.
fn take_hold(edit swamp: Swamp, finger: Finger, at: Vec2, grip: Grip) {
  if swamp.viewer.is_holding(grip.thing) { return }
  swamp.viewer.grips[finger] = grip
  drag(edit swamp, finger, at)
}

pub fn drag(edit swamp: Swamp, finger: Finger, to: Vec2) {
  claim leaves_others_alone(swamp, old swamp, finger)
  claim identical(swamp.school, (old swamp).school) and followed(swamp) == followed(old swamp)

  // Leading begins just when the finger that pressed the fish is three units from where it pressed.
  spec has_tugged = (old swamp).viewer.touch() is some(touch)
    and touch.finger == finger
    and (to - touch.start).length() >= 3
  claim leader(swamp) == if has_tugged { some(finger) } else { leader(old swamp) }
  claim if leader(swamp) == finger { identical(swamp.viewer.lead()?.pointer, some(to)) }

  swamp.viewer.move_touch(finger, to)
  grip = swamp.viewer.grips.get(finger) else return
  match grip.thing {
    :heron => swamp.heron.lead_to(to.x + grip.offset)
    :leaf(id) => swamp.leaves.move(id, to.x + grip.offset)
  }
}

pub fn release(edit swamp: Swamp, finger: Finger) {
  claim leaves_others_alone(swamp, old swamp, finger) and held_by(swamp, finger) is none

  // Letting go ends the leading, and the fish is still followed.
  claim swamp.viewer.touch()?.finger != finger
  claim identical(swamp.school, (old swamp).school) and followed(swamp) == followed(old swamp)

  swamp.viewer.lift(finger)
}
