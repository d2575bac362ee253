// The handle that shows where the heron is, while the roll hides it. The help calls it a pin.
import icons { Icon }
import ../draw/stage
import ../press/target { handle_at, handle_reach }
import ../session

// It's only a picture. A press goes through it to the swamp, just as one by the keyboard's ring
// does.
pub view HeronHandle() {
  live uv = stage.to_uv(session.camera, handle_at(session.swamp))

  <div
    class="heron-handle"
    role="img"
    aria-label="The heron is here, behind the roll"
    style.left="{@uv.x * 100}%"
    style.top="{@uv.y * 100}%"
    style.--span="{handle_reach * 2 / session.camera.size.y * 100}%"
  >
    <Icon name={icons.bird}/>
  </div>
}
