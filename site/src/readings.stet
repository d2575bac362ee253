// What the page says about how the fish are doing.
import ./life/tally { Record }
import ./session

pub view Readings() {
  live tally = session.swamp.tally
  live companies = session.swamp.school.census().company_count()

  <dl class="readings">
    <div><dt>"Companies"</dt><dd>"{@companies}"</dd></div>
    <Fortunes label="Together" record={@tally.together}/>
    <Fortunes label="Alone" record={@tally.alone}/>
  </dl>
}

view Fortunes(label: Str, record: Record) {
  <div>
    <dt>{label}</dt>
    <dd>"{record.taken.with_commas()} caught in {record.gulps.with_noun("gulp", "gulps")}"</dd>
  </div>
}
