import ../rules/units { Metres }
import ../wording

// A labelled field for a number. Its `name` and other attributes go to the <input>.
pub view NumberField(label: Str, unit: Str, initial: Str, hint: Str = "", ...input) {
  <label>
    {label}
    <span class="input">
      <input aria-label={label} inputmode="decimal" autocomplete="off" value={initial} .../>{unit}
    </span>
    if not hint.is_empty() { <small>{hint}</small> }
  </label>
}

pub view LengthField(label: Str, initial: Metres?, hint: Str = "", ...input) {
  <NumberField
    label={label}
    unit="m"
    initial={initial.map(length => wording.decimal(length)) else ""}
    hint={hint}
    ...
  />
}
