// The list of antennas to find room for.
import icons { Icon }
import ../editor
import ../findings { Outcome, outcome }
import ../placing
import ../planner
import ../rules/antenna { Antenna }
import ../rules/plan { Id }
import ../viewpoint
import ../wording

pub view Newcomers() {
  has_any = planner.plan.antennas.any((_, antenna) => antenna.status == :newcomer)

  <section class="panel" aria-label="Newcomers">
    <header>
      <h2>"Newcomers"</h2>
      <button
        class="small ghost end"
        data-tip="Find every newcomer a workable mount"
        disabled={not has_any}
        on.click={placing.fit_all()}
      >
        <Icon name={icons.wand_sparkles}/>"Fit all"
      </button>
      <button
        class="small ghost"
        aria-label="Add a newcomer"
        on.click={editor.open(:add(:newcomer))}
      >
        <Icon name={icons.plus}/>"Add"
      </button>
    </header>
    if not has_any {
      <div class="start">
        <p>
          "Enter what's already on the tower. Then add the antennas that need room, and drag each onto a leg."
        </p>
        <button on.click={editor.open(:add(:installed))}>"Add existing equipment"</button>
      </div>
    }
    <ul>
      for id, antenna in planner.plan.antennas if antenna.status == :newcomer {
        <li><Newcomer id={id} antenna={antenna}/></li>
      }
    </ul>
  </section>
}

view Newcomer(id: Id, antenna: Antenna) {
  <button
    class="plain choice"
    aria-label="Select {antenna.name}"
    aria-pressed={viewpoint.selected == id}
    on.click={viewpoint.go_to(id)}
  >
    <span>
      <strong>{antenna.name}</strong>
      <small>"{wording.kind(antenna.body)}, aimed at {wording.degrees(antenna.bearing)}"</small>
    </span>
    <OutcomeBadge outcome={outcome(planner.plan, id)}/>
  </button>
}

pub view OutcomeBadge(outcome: Outcome) {
  <span class="badge" class.success={outcome == :sound} class.danger={outcome == :faulty}>
    {outcome.label}
  </span>
}
