// A card that shows what the fish that's being followed has in its lung, and on its mind.
import icons { Icon }
import ./life/fish { Fish }
import ./rules/diver { Course }
import ./rules/lung { reserve }

// A led fish that has to breathe isn't following anyone's lead.
table plight(course: Course, is_led: Bool, is_due: Bool, is_frightened: Bool) -> Str {
  :bolting | _    | _     | _     => "At its reserve, and going up regardless"
  :gulping | _    | _     | _     => "Gulping"
  _        | true | _     | _     => "Following your lead"
  :joining | _    | _     | _     => "Going up early, with the crowd"
  :waiting | _    | true  | true  => "Nearly due, but too frightened to join"
  :waiting | _    | true  | false => "Nearly due, and watching for a rise"
  :waiting | _    | false | _     => "Resting, with air to spare"
}

pub view FishCard(fish: Fish, is_led: Bool, company: Text?, on.close) {
  live lung = fish.diver.lung

  <aside class="fish-card" aria-label="The fish that you're following">
    <p>{plight(fish.diver.course, is_led, @lung.is_nearly_due(), fish.is_frightened())}</p>
    <button class="ghost icon small" aria-label="Stop following" on.click={on.close()}>
      <Icon name={icons.x}/>
    </button>
    <div class="gauge full" class.due={@lung.is_nearly_due()} class.reserve={@lung.is_at_reserve()}>
      <div class="air" style.width="{percent(@lung.air, @lung.capacity)}%"></div>
      <div class="mark" style.width="{percent(reserve, @lung.capacity)}%"></div>
      <div class="mark" style.width="{percent(@lung.joining_level(), @lung.capacity)}%"></div>
    </div>
    <footer>
      <small>"Air: {@lung.air.with_commas()} of {@lung.capacity.with_commas()}"</small>
      <span class="company">
        if company is some(name) { "With {name}" } else { "A stray" }
      </span>
    </footer>
  </aside>
}

fn percent(part: Int, whole: Int) -> F64 { F64(part) * 100.0 / F64(whole) }
