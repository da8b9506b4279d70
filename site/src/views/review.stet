// The sheet that goes to an engineer, on paper or as a spreadsheet.
import browser
import icons { Icon }
import ../findings { findings, outcome }
import ../placing
import ../plan_files
import ../planner
import ../report
import ../rules/cable { cable_length }
import ../rules/judge { Judge }
import ../rules/load { loads, most_added_by, wind_from }
import ../rules/plan { Id, Plan }
import ../rules/site { Site }
import ../rules/survey { survey }
import ../viewpoint
import ../wording { degrees, kilonewton_metres, metres }
import ./agreed { AgreedMount }
import ./camera { Camera, side_height, side_width }
import ./elevation { Elevation }
import ./equipment { Register }
import ./inspector { Findings }
import ./method { Method }
import ./mounts { Mounts }
import ./newcomers { OutcomeBadge }
import ./scene { Scene }
import ./ways { WaysToMakeRoom }
import ./wind_rose { WindRose }

pub view Review() {
  plan = planner.saved
  faulty = report.faulty_equipment(plan)

  <article class="review">
    <header>
      <h2>"Antenna mounts for review: {plan.site.name}"</h2>
      <div class="row screen-only">
        <button on.click={download_mounts()}><Icon name={icons.download}/>"Download CSV"</button>
        <button class="primary" on.click={Window.print()}>
          <Icon name={icons.printer}/>"Print"
        </button>
      </div>
    </header>
    <Summary reservations={report.reservations(plan)}/>
    <OldProblemCount count={faulty.size}/>
    <div class="overview">
      <svg
        class="sky"
        viewBox="0 0 {side_width} {side_height}"
        role="img"
        aria-label="The whole tower from the side"
      >
        <Elevation camera={Camera.whole(plan.site.tower)} scene={Scene.of(plan, none)} on.press={}/>
      </svg>
      <div class="stack"><SiteFacts site={plan.site}/><WindRose plan={plan}/></div>
    </div>
    for id in report.newcomer_ids(plan) {
      if Judge.of(plan, id) is some(judge) { <Proposal judge={judge}/> }
    }
    <OldProblems plan={plan} ids={faulty}/>
    <section><h3>"Load from each direction, in kN·m"</h3><Loads plan={plan}/></section>
    <section><h3>"Equipment"</h3><Register has_toolbar={false}/></section>
    <section><h3>"Method"</h3><Method/></section>
    <footer class="signatures">
      <span>"Surveyed by"</span><span>"Reviewed by"</span><span>"Date"</span>
    </footer>
  </article>
}

fn download_mounts() {
  name = plan_files.file_name(planner.saved, "csv")

  // Without this mark, Excel garbles a name such as Ọ̀yọ́.
  Files.download(File(["\u{feff}", report.mounts_csv(planner.saved)], name))
}

view Summary(reservations: [Text]) {
  if reservations.is_empty() {
    <p class="alert success summary">
      "Every newcomer has a clear beam, and the load is within the allowance in every tested wind."
    </p>
  } else {
    <p class="alert warning summary">"Not ready. {reservations.join(" ")}"</p>
  }
}

// Old equipment doesn't count against the summary, so this is for a reviewer who reads no further.
view OldProblemCount(count: Int) {
  if count > 0 {
    have = if count == 1 { "has a problem" } else { "have problems" }
    <p class="old-count">
      "{count.with_noun("antenna")} already on the tower {have}, listed below."
    </p>
  }
}

view SiteFacts(site: Site) {
  tower = site.tower

  <dl class="facts">
    <dt>"Tower"</dt>
    <dd>
      "{metres(tower.height)}, {tower.shape.leg_count} legs, with leg A at {degrees(tower.leg_a_bearing)}"
    </dd>
    <dt>"Width"</dt>
    <dd>
      "{metres(tower.base_width)} at the base, {metres(tower.top_width)} at {metres(tower.taper_end)}"
    </dd>
    <dt>"Wind"</dt>
    <dd>"{site.wind.speed} m/s. {site.wind.terrain.label}"</dd>
    <dt>"Allowance"</dt>
    <dd>{kilonewton_metres(site.limit())}</dd>
    <dt>"Cables"</dt>
    <dd>"Up leg {site.ladder.letter}, {metres(site.ground_run)} from the cabinet"</dd>
  </dl>
}

view Proposal(judge: Judge) {
  live options = survey(judge)

  (plan, id, antenna) = (judge.plan, judge.id, judge.antenna)

  <section class="proposal">
    <div>
      <h3>{antenna.name} <OutcomeBadge outcome={outcome(plan, id)}/></h3>
      <p class="muted">
        "{antenna.operator}'s {wording.kind(antenna.body)}, aimed at {degrees(antenna.bearing)}"
      </p>
      <p class="steelwork">
        "Its arm is " <strong>{metres(antenna.arm)}</strong> ", and its bracket is "
        <strong>{metres(antenna.bracket)}</strong> "."
      </p>
      <AgreedMount judge={judge}/>
      if antenna.mount is some(mount) {
        added = kilonewton_metres(most_added_by(antenna, plan.site.wind))
        <p class="proposed">
          "Proposed for " <strong>{wording.place(mount)}</strong> ", with "
          <strong>"{cable_length(plan.site, antenna, mount)} m of cable"</strong>
          ". It adds at most {added}."
        </p>
        <Findings findings={findings(plan, id)}/>
      }
    </div>
    <div class="panel">
      <header><h4>"Workable mounts"</h4><small>"With the others where they are"</small></header>
      <Mounts
        judge={judge}
        survey={@options}
        on.choose={
          viewpoint.go_to(id)
          placing.put_at(value)
        }
      />
      if @options.suggestions.is_empty() { <WaysToMakeRoom judge={judge} has_buttons={false}/> }
    </div>
  </section>
}

view OldProblems(plan: Plan, ids: [Id]) {
  if not ids.is_empty() {
    <section class="old-problems">
      <h3>"Problems with equipment that's already there"</h3>
      <ul>
        for id in ids {
          problems = findings(plan, id).map(finding => finding.text)
          <li><strong>"{plan.antennas[id].name}: "</strong>{problems.join(" ")}</li>
        }
      </ul>
    </section>
  }
}

view Loads(plan: Plan) {
  <dl class="loads">
    for direction, total in loads(plan) key direction {
      <div class.over={total > plan.site.limit()}>
        <dt>{degrees(wind_from(direction))}</dt>
        <dd>{wording.load(total)}</dd>
      </div>
    }
  </dl>
}
