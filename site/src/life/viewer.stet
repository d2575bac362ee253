// What the viewer follows, leads and holds in one swamp.
import shading { Vec2 }
import ./steering { Lead }

// A finger that has pressed a fish leads it once it has moved this far.
const slack = 3

// The browser's id for a pointer, which may also be a mouse or a pen.
pub type Finger = Int

pub type Thing = heron | leaf(id: Int)

// `offset` is how far the thing's middle is from the pointer, so that it doesn't jump when taken.
pub data Grip { thing: Thing, offset: F32 }

// A finger that pressed a fish, and is still down. `pointer` is none until it has moved far enough
// from `start` to lead the fish.
pub data Touch { finger: Finger, start: Vec2, pointer: Vec2? = none }

// The index of the fish that's followed, and the finger that's on it. There's nowhere else for a
// touch to be, so one fish at most is led, and it's this one.
pub data Following { fish: Int, touch: Touch? }

pub type Viewer { pub readonly following: Following?, pub grips: Map<Finger, Grip> }

pub fn Viewer.new() -> Viewer { Viewer { following: none, grips: Map() } }

pub fn Viewer.followed_index(self) -> Int? { @following?.fish }

pub fn Viewer.touch(self) -> Touch? { @following?.touch }

// This is none unless a fish is being led.
pub fn Viewer.lead(self) -> Lead? {
  claim if result is some(lead) { @followed_index() == lead.fish }

  following = try @following
  Lead { fish: following.fish, pointer: try following.touch?.pointer }
}

pub fn Viewer.is_holding(self, thing: Thing) -> Bool {
  @grips.any((_, grip) => grip.thing == thing)
}

pub fn Viewer.follow(edit self, fish: Int, touch: Touch?) { @following = Following { fish, touch } }

pub fn Viewer.stop_following(edit self) { @following = none }

pub fn Viewer.move_touch(edit self, finger: Finger, to: Vec2) {
  if edit @following is some(following) and edit following.touch is some(touch) {
    if touch.finger == finger { touch.move(to) }
  }
}

fn Touch.move(edit self, to: Vec2) {
  if @pointer is not none or (to - @start).length() >= slack { @pointer = to }
}

// The finger lets go of whatever it holds or leads. Its fish is still followed.
pub fn Viewer.lift(edit self, finger: Finger) {
  if edit @following is some(following) and following.touch?.finger == finger {
    following.touch = none
  }

  _ = @grips.swap_remove(finger)
}
