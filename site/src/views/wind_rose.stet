// The load from each direction, as a ring of wedges inside the circle of the allowance.
import ../rules/antenna { Status }
import ../rules/load {
  Direction, direction_count, direction_step, loads, peak_of, share_of, wind_from,
}
import ../rules/plan { Plan }
import ../wording
import ./compass { Compass }
import ./overhead { polar, top_middle, top_size }

// The wedges start outside the figure in the middle, and the longest stops short of the compass.
const hub = 46.0
const reach = 90.0

pub view WindRose(plan: Plan) {
  live peak = peak_of(loads(plan))
  live limit = plan.site.limit()
  live full_scale = max(@peak.load, @limit)

  <section class="panel wind" aria-label="Wind load">
    <header>
      <h2>"Wind load"</h2>
      <small class="total" class.danger={@peak.load > @limit}>
        "{wording.load(@peak.load)} of {wording.kilonewton_metres(@limit)}"
      </small>
    </header>
    <svg
      viewBox="0 0 {top_size} {top_size}"
      role="img"
      aria-label="The load from each of {direction_count} wind directions"
    >
      <Compass/>
      for direction in 0..direction_count {
        <Wedge
          plan={plan}
          direction={direction}
          full_scale={@full_scale}
          is_peak={direction == @peak.direction}
        />
      }
      <circle class="allowance" cx={top_middle} cy={top_middle} r={radius_of(@limit, @full_scale)}/>
      <text class="percent" class.over={@peak.load > @limit} x={top_middle} y={top_middle + 3.0}>
        {wording.percent(@peak.load, @limit)}
      </text>
      <text class="of" x={top_middle} y={top_middle + 20.0}>"of allowance"</text>
    </svg>
    <dl class="shares">
      <div class="worst">
        <dt>"Worst wind"</dt><dd>"from {wording.degrees(wind_from(@peak.direction))}"</dd>
      </div>
      for status in Status.all {
        <div class={status.name}>
          <dt><span class="swatch"></span>{status.label}</dt>
          <dd>{wording.load(share_of(plan, status, @peak.direction))}</dd>
        </div>
      }
    </dl>
  </section>
}

view Wedge(plan: Plan, direction: Direction, full_scale: Int, is_peak: Bool) {
  shares = Status.all.map(status => share_of(plan, status, direction))
  (total, limit) = (shares.sum(), plan.site.limit())

  <g
    class="wedge"
    class.peak={is_peak}
    data-tip="From {wording.degrees(wind_from(direction))}: {wording.kilonewton_metres(total)}"
  >
    for index, status in Status.all key index {
      below = shares[..index].sum()
      <path class={status.name} d={band(direction, below, below + shares[index], full_scale)}/>
    }
    if total > limit {
      <path class="excess" d={band(direction, limit, total, full_scale)}/>
    }
  </g>
}

fn radius_of(load: Int, full_scale: Int) -> F64 { hub + reach * F64(load) / F64(full_scale) }

// The part of a wedge that's between two loads.
fn band(direction: Direction, from: Int, to: Int, full_scale: Int) -> Text {
  (middle, half) = (F64(wind_from(direction)), F64(direction_step) * 0.43)
  (inner, outer) = (radius_of(from, full_scale), radius_of(to, full_scale))
  corners = [
    polar(middle - half, inner), polar(middle - half, outer), polar(middle, outer),
    polar(middle + half, outer), polar(middle + half, inner), polar(middle, inner),
  ]

  "M{corners.map(((x, y)) => "{x.to_fixed(1)} {y.to_fixed(1)}").join("L")}Z"
}
