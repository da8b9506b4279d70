// The dialog in which the tower, its wind and the owner's allowance are entered.
import widgets/dialog
import ../editor
import ../rules/site { Site }
import ../rules/tower { Leg, Shape, Tower }
import ../rules/wind { Terrain }
import ./form_fields { Field, LengthField, NumberField }
import ./site_entry { Entry }

// `site` is none for a new one.
pub view SiteDialog(site: Site?) {
  action save(entry: Entry) {
    if site is none { editor.start_site(entry.site()) } else { editor.change_site(entry.site()) }
    editor.close()
  }

  title = if site is none { "Start a new site" } else { "Tower and allowance" }

  <dialog.AlertDialog class="form-dialog" aria-label={title} on.close={editor.close()}>
    <h2>{title}</h2>
    if site is none {
      <p>"This replaces the plan that's open. To keep that, save it to a file first."</p>
    }
    <form on.submit={save(form)}>
      <div class="fields">
        <Field label="Site name" class="span-two">
          <input name="name" value={site?.name else ""} autocomplete="off" autofocus/>
        </Field>
        <NumberField
          label="Allowance"
          unit="kN·m"
          name="allowance"
          initial={site.map(it => "{it.allowance}") else ""}
          hint="All antennas, at the base"
        />
      </div>
      <TowerFields tower={site?.tower}/>
      <div class="fields">
        <NumberField
          label="Design wind"
          unit="m/s"
          name="speed"
          initial={site.map(it => "{it.wind.speed}") else ""}
          hint="A gust at 10 m"
        />
        <Field label="Terrain" class="span-two">
          <select name="terrain" value={site?.wind.terrain.name else "open"}>
            for terrain in Terrain.all { <option value={terrain.name}>{terrain.label}</option> }
          </select>
        </Field>
      </div>
      <div class="fields">
        <Field label="Cable ladder">
          <select name="ladder" value={site?.ladder.name else "a"}>
            for leg in Leg.all { <option value={leg.name}>"On leg {leg.letter}"</option> }
          </select>
        </Field>
        <LengthField
          label="Run from the cabinet"
          name="ground_run"
          initial={site?.ground_run else 5.0}
        />
      </div>
      <footer>
        <button class="primary">"Save"</button>
        <button type="button" on.click={editor.close()}>"Cancel"</button>
      </footer>
    </form>
  </dialog.AlertDialog>
}

view TowerFields(tower: Tower?) {
  taper_end = if tower?.taper_end == tower?.height { none } else { tower?.taper_end }

  <div class="fields">
    <Field label="Shape">
      <select name="shape" value={tower?.shape.name else "triangular"}>
        for shape in Shape.all { <option value={shape.name}>{shape.label}</option> }
      </select>
    </Field>
    <LengthField label="Tower height" name="height" initial={tower?.height}/>
    <NumberField
      label="Bearing of leg A"
      unit="°"
      name="leg_a_bearing"
      initial="{tower?.leg_a_bearing else 0}"
      hint="The rest go clockwise"
    />
    <LengthField
      label="Width at the base"
      name="base_width"
      initial={tower?.base_width}
      hint="From leg to leg"
    />
    <LengthField label="Width at the top" name="top_width" initial={tower?.top_width}/>
    <LengthField
      label="Straight above"
      name="taper_end"
      initial={taper_end}
      hint="Blank if it all tapers"
    />
  </div>
}
