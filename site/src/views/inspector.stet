// The selected antenna: where it is, what it adds, and what the checks say.
import icons { Icon }
import ../editor
import ../findings { Finding, findings }
import ../placing
import ../planner
import ../rules/antenna { Antenna }
import ../rules/cable { cable_length }
import ../rules/load { most_added_by }
import ../rules/plan { Id }
import ../wording
import ./agreed { AgreedMount }
import ./position { Position }

pub view Inspector(id: Id, antenna: Antenna) {
  site = planner.plan.site

  <section class="panel inspector" aria-label="Selected antenna">
    <header>
      <h2>{antenna.name}</h2>
      <small>{antenna.operator}</small>
      <button
        class="small ghost icon"
        aria-label="Edit this antenna"
        data-tip="Edit"
        on.click={editor.open_antenna(id)}
      >
        <Icon name={icons.pencil}/>
      </button>
    </header>
    <div class="details">
      if antenna.status == :newcomer {
        <Position antenna={antenna}/>
        if placing.judge is some(judge) {
          <AgreedMount judge={judge}>
            <button class="small" on.click={placing.forget_agreed()}>"Forget"</button>
          </AgreedMount>
        }
      } else if antenna.mount is some(mount) {
        <p class="standing">
          "{antenna.status.label}: a {wording.kind(antenna.body)} on {wording.place(mount)}."
        </p>
      }
      <dl class="figures">
        <div><dt>"Fixed aim"</dt><dd>{wording.degrees(antenna.bearing)}</dd></div>
        if antenna.mount is some(mount) {
          <div>
            <dt>"Adds at most"</dt>
            <dd>{wording.kilonewton_metres(most_added_by(antenna, site.wind))}</dd>
          </div>
          <div><dt>"Cable"</dt><dd>"{cable_length(site, antenna, mount)} m"</dd></div>
        }
      </dl>
      <Findings findings={findings(planner.plan, id)}/>
    </div>
  </section>
}

pub view Findings(findings: [Finding]) {
  <ul class="findings">
    for index, finding in findings key index {
      <li class.problem={not finding.is_fine}>
        <Icon name={if finding.is_fine { icons.check } else { icons.triangle_alert }}/>
        <span>{finding.text}</span>
      </li>
    }
  </ul>
}
