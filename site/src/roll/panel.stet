// The roll of the companies, as the page shows it.
import ../life/fish
import ../life/rhythm { Group }
import ../session
import ./rows { Counts, Row, rows_for }
import ./strip { Strip }

pub view Roll() {
  live rows = rows_for(session.swamp.school.fish, session.swamp.minute, session.swamp.warmth)
  live most = strip.peak(@rows)

  <section class="roll" aria-label="The companies">
    <header>
      <h2>"The companies"</h2>
      <p class="key" aria-hidden="true">
        <span class="gulps">"a minute's gulps"</span>
        <span class="alone">"alone"</span>
        <span class="caught">"caught"</span>
      </p>
    </header>
    // If the row that has the focus goes, the list takes it.
    <ul tabindex="-1">
      for row in @rows { <Entry row={row} most={@most}/> }
    </ul>
  </section>
}

view Entry(row: Row, most: Int) {
  <li class.strays={row.group == :strays} style.--build={build_of(row.group)}>
    // The button is stretched over the whole row. Only the name is in it, so that a screen reader
    // doesn't read it out again each time that a figure changes.
    <button
      class="name plain"
      aria-pressed={session.watch.chosen_row == row.group}
      on.click={session.choose_row(row.group)}
      on.keydown.enter={if event.repeat { event.prevent_default() }}
    >
      {session.watch.names.of(row.group)}
    </button>
    <span class="members">"{row.fish} fish"</span>
    if row.due_in is some(seconds) {
      <span class="countdown" class.now={seconds == 0}>{countdown(seconds)}</span>
    }
    <span class="sums">{in_words(row.sums)}</span>
    <Strip bars={row.bars} most={most}/>
  </li>
}

// A company's bars are the same metal as its fish.
fn build_of(group: Group) -> F32? {
  :company(rhythm) = group else return none
  fish.build_for(rhythm)
}

fn countdown(seconds: Int) -> Text {
  if seconds == 0 { "Due now" } else { "Due in {seconds} s" }
}

expect [0, 1, 5].map(countdown) == ["Due now", "Due in 1 s", "Due in 5 s"]

fn in_words(sums: Counts) -> Text {
  "{sums.gulps.with_noun("gulp", "gulps")}, {sums.alone} alone, {sums.caught} caught"
}

expect in_words(Counts { gulps: 212, alone: 4, caught: 1 }) == "212 gulps, 4 alone, 1 caught"
expect in_words(Counts { gulps: 1 }) == "1 gulp, 0 alone, 0 caught"
