// The register of everything that's on the tower or waiting to go up.
import fields
import icons { Icon }
import extra/data_table
import ../editor
import ../findings { Outcome, findings, outcome }
import ../planner
import ../rules/antenna { Antenna }
import ../rules/load { most_added_by }
import ../rules/plan { Id, Plan }
import ../rules/units { Metres }
import ../wording
import ./newcomers { OutcomeBadge }

data Row {
  id: Id,
  name: Text,
  operator: Text,
  status: Text,
  kind: Text,
  bearing: Int,
  leg: Text,
  height: Metres?,
  arm: Metres,
  bracket: Metres,
  load: Int,
  outcome: Outcome,
}

Row is fields.Fields

const columns = [
  data_table.column("name", "Name", cell_class: "wraps"),
  data_table.column("operator", "Operator", filter: true, cell_class: "wraps"),
  data_table.column("status", "Status", filter: true),
  data_table.column("kind", "Kind"),
  data_table.column("leg", "Leg", searchable: false),
  data_table.column("height", "Height", numeric: true),
  data_table.column("bearing", "Aim", numeric: true),
  data_table.column("arm", "Arm", numeric: true, searchable: false),
  data_table.column("bracket", "Bracket", numeric: true, searchable: false),
  data_table.column("load", "Adds at most", numeric: true, searchable: false),
  data_table.column("outcome", "Checks", searchable: false),
]

fn row_for(plan: Plan, id: Id, antenna: Antenna) -> Row {
  Row {
    id,
    name: antenna.name,
    operator: antenna.operator,
    status: antenna.status.label,
    kind: wording.kind(antenna.body),
    bearing: antenna.bearing,
    leg: antenna.mount?.leg.letter else "",
    height: antenna.mount?.height,
    arm: antenna.arm,
    bracket: antenna.bracket,
    load: most_added_by(antenna, plan.site.wind),
    outcome: outcome(plan, id),
  }
}

pub view Equipment() {
  <div class="equipment">
    <header>
      <hgroup>
        <h2>"Equipment"</h2>
        <p>"Equipment awaiting removal still counts. Delete it here once it's off the tower."</p>
      </hgroup>
      <button class="primary" on.click={editor.open(:add(:installed))}>
        <Icon name={icons.plus}/>"Add equipment"
      </button>
    </header>
    <Register has_toolbar={true}/>
  </div>
}

pub view Register(has_toolbar: Bool) {
  live rows = planner.saved.antennas.map((id, antenna) => row_for(planner.saved, id, antenna))
  live table =
    data_table.table(@rows, row => "{row.id}", columns, default_sort: "-height", is_paged: false)

  if has_toolbar { <data_table.Toolbar table={@table}/> }
  <data_table.Table
    class="register"
    table={@table}
    label="Equipment"
    empty="There's nothing on this tower yet."
  >
    view cell(row, field) {
      match field {
        "name" => <button
          class="link"
          aria-label="Edit {row.name}"
          on.click={editor.open_antenna(row.id)}
        >
          {row.name}
        </button>
        "height" => if row.height is some(height) { "{wording.metres(height)}" }
        "bearing" => "{wording.degrees(row.bearing)}"
        "arm" => "{wording.metres(row.arm)}"
        "bracket" => "{wording.metres(row.bracket)}"
        "load" => if row.height is not none { "{wording.kilonewton_metres(row.load)}" }
        "outcome" => <span data-tip={first_problem(row.id)}>
          <OutcomeBadge outcome={row.outcome}/>
        </span>
        else => "{@table.cell_text(row, field)}"
      }
    }
  </data_table.Table>
}

fn first_problem(id: Id) -> Text? {
  findings(planner.saved, id).first_where(finding => not finding.is_fine)?.text
}
