// What would make room for a newcomer that's stuck. For any other, this draws nothing.
import ../placing
import ../rules/adjusting { Adjustment }
import ../rules/judge { Judge }
import ../rules/plan { Plan }
import ../rules/removals { Removals }
import ../rules/ways { ways }
import ../wording { kilonewton_metres, metres, place }

pub view WaysToMakeRoom(judge: Judge, has_buttons: Bool) {
  live found = ways(judge)

  if @found is some(shown) {
    <div class="ways" role="group" aria-label="Ways to make room for {judge.antenna.name}">
      <h4>"Ways to make room"</h4>
      if shown.is_empty() {
        <p class="no-ways">
          "No other arm, greater height, removal or allowance would make room on its own."
        </p>
      } else {
        <ul>
          if shown.arm is some(way) {
            <OwnWay way={way} change="{metres(way.arm)} arm" has_button={has_buttons}>
              "The arm's strength isn't checked."
            </OwnWay>
          }
          if shown.height is some(way) {
            <OwnWay
              way={way}
              change="highest height of {metres(way.highest)}"
              has_button={has_buttons}
            >
              "The link's planner must agree."
            </OwnWay>
          }
          if shown.removals is some(removals) { <ToRemove plan={judge.plan} removals={removals}/> }
          if shown.allowance is some(allowance) {
            <li class="way">
              <p>
                <strong>"An allowance of {kilonewton_metres(allowance.units * 100)}."</strong> " "
                <small>{for_the_owner}</small>
              </p>
            </li>
          }
        </ul>
      }
      <p class="note">
        "Each way is one change. Everything else stays as it is, other newcomers included."
      </p>
    </div>
  }
}

// A way that the engineer can take himself. Its children are its warning.
view OwnWay(way: Adjustment, change: Str, has_button: Bool, children: view()) {
  <li class="way">
    <p>
      <strong>"A {change},"</strong> " "
      <span class="mount">"on {place(way.mount)}."</span> " "
      <small>children()</small>
    </p>
    if has_button {
      <button class="small primary" aria-label="Use a {change}" on.click={placing.adopt(way)}>
        "Use"
      </button>
    }
  </li>
}

const for_the_owner = "Ask the tower's owner."

view ToRemove(plan: Plan, removals: Removals) {
  (:any_of(ids) | :all_of(ids)) = removals
  which = match removals {
    :any_of(_) => if ids.size == 1 { "this antenna" } else { "any one of these" }
    :all_of(_) => if ids.size == 2 { "both of these" } else { "all {ids.size} of these" }
  }

  <li class="way">
    <div>
      <strong>"Removing {which}:"</strong>
      <ul class="names">
        for id in ids {
          <li>"{plan.antennas[id].name} ({plan.antennas[id].operator})"</li>
        }
      </ul>
      <small>{for_the_owner}</small>
    </div>
  </li>
}
