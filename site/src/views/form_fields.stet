// The labelled fields that the two forms are made of.
import ../rules/units { Metres }
import ../wording

// A field's error is put after its label, so the box round it keeps both in one cell of the grid.
pub view Field(label: Str, hint: Str = "", children: view(), ...div) {
  <div ...>
    <label>
      {label}
      children()
      if not hint.is_empty() { <small>{hint}</small> }
    </label>
  </div>
}

// Its `name` and other attributes go to the <input>.
pub view NumberField(label: Str, unit: Str, initial: Str, hint: Str = "", ...input) {
  <Field label={label} hint={hint}>
    <span class="input">
      <input aria-label={label} inputmode="decimal" autocomplete="off" value={initial} .../>{unit}
    </span>
  </Field>
}

pub view LengthField(label: Str, initial: Metres?, hint: Str = "", ...input) {
  <NumberField
    label={label}
    unit="m"
    initial={initial.map(length => wording.decimal(length)) else ""}
    hint={hint}
    ...
  />
}
