// The controls that set a newcomer's leg and height without dragging.
import ../placing
import ../planner
import ../rules/antenna { Antenna, Mount }
import ../rules/tower { Height }

pub view Position(antenna: Antenna) {
  <div class="position">
    <div class="segmented" role="group" aria-label="Leg">
      for leg in planner.plan.site.tower.legs() {
        <button
          aria-label="Leg {leg.letter}"
          aria-pressed={antenna.mount?.leg == leg}
          on.click={placing.put_on(leg)}
        >
          {leg.letter}
        </button>
      }
    </div>
    if antenna.mount is some(mount) {
      height: Height = mount.height
      <span class="input">
        <input
          aria-label="Mount height"
          inputmode="decimal"
          value={height}
          on.change={placing.put_at(Mount { ..mount, height: value })}
        />
        "m"
      </span>
      <button class="small" on.click={placing.put_at(none)}>"Take down"</button>
    } else {
      <small class="muted">"Choose a leg, or drag it onto one."</small>
    }
  </div>
}
