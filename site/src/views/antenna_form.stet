// The dialog in which an antenna is entered or corrected.
import widgets/dialog
import widgets/toasts
import ../editor
import ../planner
import ../rules/antenna { Antenna, Status }
import ../rules/plan { Id }
import ../rules/tower { Height }
import ./antenna_entry { Entry, Kind, typed_highest, typed_lowest }
import ./form_fields { Field, LengthField, NumberField }

// `id` is none for a new antenna. `model` gives the fields their first values.
pub view AntennaDialog(id: Id?, first_status: Status, model: Antenna?) {
  // A tower's antennas often come in sets, so each one that's added is the model for the next.
  var last_added: Antenna? = none
  var count = 0

  action save(entry: Entry) {
    antenna = entry.antenna(id.map(it => planner.saved.antennas.get(it)) else none)
    if id is some(known) { editor.amend(known, antenna) } else { editor.add(antenna) }
    if not entry.has_more { return editor.close() }
    toasts.show("Added {antenna.name}.", kind: :success)
    @last_added = antenna
    @count += 1
  }

  title = if id is none { "Add an antenna" } else { "Edit antenna" }

  <dialog.AlertDialog class="form-dialog" aria-label={title} on.close={editor.close()}>
    <h2>{title}</h2>
    <form key={@count} on.submit={save(form)}>
      <Fields
        name={model?.name else ""}
        first_status={@last_added?.status else first_status}
        model={@last_added else model}
      />
      <footer>
        <button class="primary">"Save"</button>
        if id is none {
          <button name="has_more" value="true">"Save and add another"</button>
        }
        <button type="button" on.click={editor.close()}>"Cancel"</button>
        if id is some(known) {
          <button type="button" class="ghost danger end" on.click={editor.delete(known)}>
            "Delete"
          </button>
        }
      </footer>
    </form>
  </dialog.AlertDialog>
}

view Fields(name: Str, first_status: Status, model: Antenna?) {
  var status = first_status
  var kind: Kind = if model?.body is some(:panel(_, _)) { :panel } else { :dish }

  <div class="fields">
    <Field label="Name"><input name="name" value={name} autocomplete="off" autofocus/></Field>
    <Field label="Operator"><input name="operator" value={model?.operator else ""}/></Field>
    <Field label="Status">
      <select name="status" value={edit @status}>
        for choice in Status.all { <option value={choice.name}>{choice.label}</option> }
      </select>
    </Field>
  </div>
  <div class="fields">
    <Field label="Kind">
      <select name="kind" value={edit @kind}>
        <option value="dish">"Dish"</option>
        <option value="panel">"Sector panel"</option>
      </select>
    </Field>
    <LengthField
      label={if @kind == :dish { "Diameter" } else { "Width" }}
      name="width"
      initial={model?.body.width()}
    />
    if @kind == :panel {
      <LengthField label="Length" name="length" initial={model?.body.length()}/>
    }
  </div>
  <div class="fields">
    <NumberField
      label="Bearing"
      unit="°"
      name="bearing"
      initial={model.map(it => "{it.bearing}") else ""}
      hint="Clockwise from north"
    />
    <LengthField
      label="Bracket"
      name="bracket"
      initial={model?.bracket else 1.0}
      hint="Length of leg it takes"
    />
    <LengthField label="Arm" name="arm" initial={model?.arm else 0.9} hint="Out from the leg"/>
  </div>
  <div class="fields">
    if @status == :newcomer { <RangeFields model={model}/> } else { <MountFields model={model}/> }
  </div>
}

view RangeFields(model: Antenna?) {
  (lowest, highest): (Height?, Height?) = if model is some(it) {
    (typed_lowest(it), typed_highest(it))
  } else {
    (none, none)
  }

  <LengthField
    label="Lowest height"
    name="lowest"
    initial={lowest}
    hint="For its line of sight"
    required
  />
  <LengthField label="Highest height" name="highest" initial={highest} hint="Optional"/>
}

view MountFields(model: Antenna?) {
  <Field label="Leg">
    <select name="leg" value={model?.mount?.leg.name else "a"}>
      for leg in planner.saved.site.tower.legs() { <option value={leg.name}>{leg.letter}</option> }
    </select>
  </Field>
  <LengthField
    label="Height"
    name="height"
    initial={model?.mount?.height}
    hint="To the antenna's middle"
  />
}
