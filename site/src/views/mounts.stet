// The table of mounts that would work for a newcomer.
import fields
import extra/data_table
import ../rules/antenna { Antenna, Mount }
import ../rules/judge { Judge }
import ../rules/load { most_added_by }
import ../rules/step { has_step_between }
import ../rules/survey { Suggestion, Survey }
import ../wording

// The first four fields are there for the columns to sort by.
data Row { place: Text, cable: Int, adds: Int, peak: Int, suggestion: Suggestion, is_agreed: Bool }
Row is fields.Fields

const columns = [
  data_table.column("place", "Mount", sortable: false),
  data_table.column("cable", "Cable", numeric: true),
  data_table.column("adds", "kN·m", numeric: true),
  data_table.column("peak", "Load", numeric: true),
]

fn row_for(judge: Judge, suggestion: Suggestion, is_agreed: Bool = false) -> Row {
  Row {
    place: wording.place(suggestion.mount) + if is_agreed { ", as agreed" } else { "" },
    cable: suggestion.cable,
    adds: most_added_by(judge.antenna.at(suggestion.mount), judge.plan.site.wind),
    peak: suggestion.peak,
    suggestion,
    is_agreed,
  }
}

fn rows_for(judge: Judge, found: Survey) -> List<Row> {
  var rows = found.suggestions.map(suggestion => row_for(judge, suggestion))
  if found.agreed is some(agreed) { rows.insert(0, row_for(judge, agreed, is_agreed: true)) }
  rows
}

pub view Mounts(judge: Judge, survey: Survey, on.choose: Mount) {
  live rows = rows_for(judge, survey)
  live table = data_table.table(@rows, row => row.place, columns, is_paged: false)

  // The agreed row stays at the head, however the rest are sorted.
  live shown = @table.matching_rows().sorted_by(row => not row.is_agreed)

  if @rows.is_empty() {
    <p class="no-mounts">
      "No mount works, of those at each 0.1 m. {advice(judge.antenna, survey)}"
    </p>
  } else {
    <data_table.Table
      table={@table}
      label="Workable mounts for {judge.antenna.name}"
      cards={false}
      class="mounts"
    >
      view row(index, _) {
        record = @shown.get(index) else return
        line = data_table.Row { id: record.place, label: record.place, record }
        <data_table.TableRow table={@table} index={index} row={line}>
          view cell(it, field) {
            <Cell judge={judge} row={it} field={field} on.choose={on.choose(value)}/>
          }
        </data_table.TableRow>
      }
    </data_table.Table>
    <p class="footnote">
      "Each row gives the cable, the load that's added and the share of the allowance in use, at its lowest height. "
      "Heights were tried 0.1 m apart, so check any other by putting the antenna there."
    </p>
  }
}

view Cell(judge: Judge, row: Row, field: Str, on.choose: Mount) {
  mount = row.suggestion.mount

  match field {
    "place" => {
      <button
        class="link"
        aria-label="Use {row.place}"
        aria-current={judge.antenna.mount == mount}
        on.click={on.choose(mount)}
      >
        "{mount.leg.letter} · {wording.metres(mount.height)}"
      </button>
      if row.is_agreed {
        " " <span class="badge">"Agreed"</span>
      } else if row.suggestion.up_to > mount.height {
        <small>" to {wording.decimal(row.suggestion.up_to)}"</small>
      }
    }
    "cable" => "{row.cable} m"
    "adds" => "+{wording.load(row.adds)}"
    else => "{wording.percent(row.peak, judge.plan.site.limit())}"
  }
}

// Names the last check that any mount got as far as.
fn advice(antenna: Antenna, found: Survey) -> Str {
  verdicts = found.stretches.map(stretch => stretch.verdict)
  if not has_step_between(antenna.lowest, antenna.highest) {
    "Its height range holds no 0.1 m step, so place it and type a height."
  } else if verdicts.has(:overloaded) {
    "Every clear one would put the tower over its allowance."
  } else if verdicts.has(:obstructed) {
    "Every free one in its height range is obstructed."
  } else {
    "No leg has room for its bracket within its height range."
  }
}
