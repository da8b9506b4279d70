// The controls that set a newcomer's leg and height without dragging.
import calls
import ../placing
import ../planner
import ../rules/antenna { Antenna, Mount }
import ../rules/tower { Height }

pub view Position(antenna: Antenna) {
  <div class="position">
    <div class="segmented" role="group" aria-label="Leg">
      for leg in planner.plan.site.tower.legs() {
        <button
          aria-label="Leg {leg.letter}"
          aria-pressed={antenna.mount?.leg == leg}
          on.click={placing.put_on(leg)}
        >
          {leg.letter}
        </button>
      }
    </div>
    if antenna.mount is some(mount) {
      <HeightField mount={mount}/>
      <button class="small" on.click={placing.put_at(none)}>"Take down"</button>
      <button class="small" on.click={placing.mark_agreed()}>"Mark as agreed"</button>
    } else {
      <small class="muted">"Choose a leg, or drag it onto one."</small>
    }
  </div>
}

// It's a form so that a mistake gets the same words as it does in the dialogs.
view HeightField(mount: Mount) {
  var is_mistyped = false
  var fresh_starts = 0

  // A form keeps what was mistyped, which mustn't stand in for the height of a new mount.
  task start_afresh {
    restart on mount

    if replace(edit @is_mistyped, false) { @fresh_starts += 1 }
  }

  fn enter(height: Height?) {
    typed = height else fail calls.invalid("Enter its height.", field: "height")
    @is_mistyped = false
    placing.put_at(Mount { ..mount, height: typed })
  }

  // Enter both changes the field and sends the form, but the height is only taken once.
  // allow(form-timing): The form has just this one field.
  <form key={@fresh_starts} on.submit={if @is_mistyped { enter(form) }}>
    <label class="input">
      <input
        name="height"
        aria-label="Mount height"
        inputmode="decimal"
        autocomplete="off"
        value="{mount.height}"
        on.change={
          // This stays set only if a mistake ends the handler.
          @is_mistyped = true
          enter(form)
          form.reset()
        }
      />
      "m"
    </label>
  </form>
}
