// The handle that shows where the heron is, while the roll hides it. The help calls it a pin. This
// file alone decides when it shows, and how large it's drawn.
import icons { Icon }
import page
import shading { Camera2d, Vec2, vec2 }
import ../draw/stage
import ../life/swamp { Swamp }
import ./target { Handle, handle_reach }

// The middle of the heron's body is this high.
const heron_y = -17

// It's only a picture. A press goes through it to the swamp, just as one by the keyboard's ring
// does. It's a little smaller than its reach, and stops growing in a tall window.
pub view HeronHandle(at: Vec2, camera: Camera2d) {
  live uv = stage.to_uv(camera, at)

  <div
    class="heron-handle"
    role="img"
    aria-label="The heron is here, behind the roll"
    style.left="{@uv.x * 100}%"
    style.top="{@uv.y * 100}%"
    style.height="min({handle_reach * 2 / camera.size.y * 100}% * 0.9, 2.5rem)"
  >
    <Icon name={icons.bird}/>
  </div>
}

// The roll and the handle both grow with the viewer's size of text, which only the browser knows.
// So they have to be measured.
pub fn measure(swamp: Swamp, camera: Camera2d) -> Handle {
  roll = page.rect(".roll") else return :hidden
  window = page.rect("canvas") else return :hidden
  uv = stage.to_uv(camera, vec2(swamp.heron.x, heron_y))
  (x, y) = (F64(uv.x) * window.width, F64(uv.y) * window.height)
  is_behind_roll = roll.x <= x <= roll.x + roll.width and y <= roll.y + roll.height
  if not is_behind_roll { return :hidden }

  // The handle is round, but its box is that of a square on its corner. It has none until it has
  // been drawn.
  diagonal = page.rect(".heron-handle")?.height else 0.0
  :shown(F32(diagonal / 8.0.sqrt() / window.height) * camera.size.y)
}
