// A ring that stands in for the pointer, so that the keyboard can do all that a press can.
import shading { Vec2, clamp, vec2 }
import ./draw/stage
import ./session

// A browser never gives a real pointer this id.
const finger = -1

const step = 2

pub var has_focus = false
var left_at = Vec2.zero()

// It keeps between the banks, even when the window narrows, and between the heron's head and the
// bed.
live farthest = session.swamp.half_width - step
live at = vec2(clamp(@left_at.x, -@farthest, @farthest), clamp(@left_at.y, -30, 50))

fn move(across: F32, down: F32) {
  @left_at = @at + vec2(across, down) * step
  session.drag(finger, @at)
}

pub view Marker() {
  live uv = stage.to_uv(session.camera, @at)

  <div
    class="marker"
    role="application"
    aria-label="A ring to touch the swamp with. The arrow keys move it, and Space touches and holds."
    tabindex="0"
    style.left="{@uv.x * 100}%"
    style.top="{@uv.y * 100}%"
    on.keydown.left={move(-1, 0)}
    on.keydown.right={move(1, 0)}
    on.keydown.up={move(0, -1)}
    on.keydown.down={move(0, 1)}
    on.keydown.space={if not event.repeat { session.press(finger, @at) }}
    on.keyup={if event.key == " " { session.release(finger) }}
    on.focus={@has_focus = true}
    // A key that's let go anywhere else is never reported here.
    on.blur={
      @has_focus = false
      session.release(finger)
    }
  ></div>
}
