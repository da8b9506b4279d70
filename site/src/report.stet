// What the reviewing engineer is told about a plan.
import csv
import ./findings { outcome }
import ./rules/antenna { Antenna, Mount }
import ./rules/cable { cable_length }
import ./rules/clearance { is_clear }
import ./rules/judge { Judge, works }
import ./rules/load { is_overloaded, is_within_allowance, most_added_by, peak_of }
import ./rules/plan { Id, Plan }
import ./rules/survey { survey }
import ./wording

pub fn newcomer_ids(plan: Plan) -> List<Id> {
  claim every id: Id {
    result.has(id) == (plan.antennas.get(id)?.status == :newcomer)
  }

  plan.antennas.keys().filter(id => plan.antennas[id].status == :newcomer)
}

// What keeps the plan from being ready, in a sentence each.
pub fn reservations(plan: Plan) -> List<Text> {
  // The sheet is green just when there are none.
  spec has_newcomer = any _, antenna in plan.antennas { antenna.status == :newcomer }
  spec all_work = every id, antenna in plan.antennas {
    antenna.status != :newcomer or works(plan, id)
  }

  claim result.is_empty() == (is_within_allowance(plan) and has_newcomer and all_work)

  var found = List<Text>()
  if is_overloaded(plan) { found.push("The load is over the allowance.") }
  ids = newcomer_ids(plan)
  if ids.is_empty() { found.push("There are no newcomers.") }
  spec began_empty = found.is_empty()
  for at, id in ids {
    invariant found.is_empty() == (began_empty and every done in ids[..at] { works(plan, done) })

    name = plan.antennas[id].name
    match outcome(plan, id) {
      :unplaced => found.push("{name} isn't placed, so its load isn't counted.")
      :faulty => found.push("{name} has a problem where it is.")
      :sound => {}
    }
  }

  found
}

// The equipment that's already on the tower and isn't clear. A problem there may be a mistake in
// the survey, which the engineer should see.
pub fn faulty_equipment(plan: Plan) -> List<Id> {
  claim every id: Id {
    result.has(id)
      == (plan.antennas.get(id) is some(antenna)
        and antenna.status != :newcomer
        and antenna.mount is some(mount)
        and not is_clear(plan, id, antenna, mount))
  }

  plan.antennas.keys()
    .filter(id => plan.antennas[id].status != :newcomer and outcome(plan, id) == :faulty)
}

const headings: List<Text> = [
  "Antenna", "Operator", "Bearing", "Mount", "Leg", "Height (m)", "Workable up to (m)", "Cable (m)",
  "Adds (kN m)", "Tower's worst load (kN m)", "Arm (m)", "Bracket (m)",
]

// Each newcomer's proposed mount, and then all of those that would work for it, the agreed one
// first.
pub fn mounts_csv(plan: Plan) -> Text {
  var out = csv.Writer.for_people(',')
  out.write_row(headings)
  for id in newcomer_ids(plan) {
    judge = Judge.of(plan, id) else continue
    match judge.antenna.mount {
      some(mount) => out.write_row(row(judge, "Proposed: {outcome(plan, id).label}", mount, ""))
      none => out.write_row(whole_row(judge.antenna, ["Not placed", "", "", "", "", "", ""]))
    }

    options = survey(judge)
    if options.agreed is some(it) { out.write_row(row(judge, "Agreed", it.mount, "")) }
    for it in options.suggestions {
      out.write_row(row(judge, "Workable", it.mount, wording.decimal(it.up_to)))
    }
  }

  out.take_text()
}

// Every row begins with its antenna and ends with that antenna's steelwork.
fn whole_row(antenna: Antenna, figures: List<Text>) -> List<Text> {
  identity: List<Text> = [antenna.name, antenna.operator, "{antenna.bearing}"]
  identity + figures + [wording.decimal(antenna.arm), wording.decimal(antenna.bracket)]
}

fn row(judge: Judge, kind: Str, mount: Mount, up_to: Str) -> List<Text> {
  site = judge.plan.site
  figures: List<Text> = [
    kind,
    mount.leg.letter,
    wording.decimal(mount.height),
    up_to,
    "{cable_length(site, judge.antenna, mount)}",
    plain_load(most_added_by(judge.antenna.at(mount), site.wind)),
    plain_load(peak_of(judge.loads_with(mount)).load),
  ]

  whole_row(judge.antenna, figures)
}

// A spreadsheet may not read a number that has commas in it.
fn plain_load(newton_metres: Int) -> Text { wording.load(newton_metres).replace(",", "") }
