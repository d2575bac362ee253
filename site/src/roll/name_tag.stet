// The name that floats with the company that's being followed.
import shading { Vec2, vec2 }
import ../draw/stage
import ../life/fish { Fish }
import ../life/rhythm { Rhythm }
import ../session

// The name is this far above the company's middle, which clears most of its fish.
const lift = 11

// The style sheet keeps it inside the window. A screen reader has the roll's pressed button
// instead.
pub view NameTag(company: Rhythm) {
  live members = session.swamp.school.fish.filter(fish => fish.rhythm == company)
  live uv = stage.to_uv(session.camera, middle(@members) - vec2(0, lift))

  <div class="name-tag" aria-hidden="true" style.--x="{@uv.x * 100}%" style.--y="{@uv.y * 100}%">
    {session.watch.names.of(:company(company))}
  </div>
}

// When a company is split, a mean would be in the empty water between its parts.
fn middle(members: [Fish]) -> Vec2 {
  vec2(median(members.map(fish => fish.at().x)), median(members.map(fish => fish.at().y)))
}

fn median(values: [F32]) -> F32 { values.sorted_by(value => value)[values.size / 2] }

expect median([70, -41, 72, -40, -42]) == -40
