// The site's name, and the commands that apply to the whole plan.
import icons { Icon }
import uploads
import widgets/menus
import ../editor
import ../plan_files
import ../planner

pub view TopBar(children: view()) {
  <header class="top-bar">
    <Icon name={icons.radio_tower} class="logo"/>
    <hgroup>
      <p>"Tower Antenna Space Planner"</p>
      <h1>{planner.plan.site.name}</h1>
    </hgroup>
    children()
    <div class="commands">
      <button
        class="ghost icon"
        aria-label="Undo"
        data-tip="Undo"
        disabled={not planner.can_undo}
        on.click={editor.undo()}
      >
        <Icon name={icons.undo_2}/>
      </button>
      <button
        class="ghost icon"
        aria-label="Redo"
        data-tip="Redo"
        disabled={not planner.can_redo}
        on.click={editor.redo()}
      >
        <Icon name={icons.redo_2}/>
      </button>
      <button aria-label="Tower and allowance" on.click={editor.open(:site(planner.saved.site))}>
        <Icon name={icons.sliders_horizontal}/><span class="roomy">"Tower and allowance"</span>
      </button>
      <uploads.FileButton
        aria-label="Open a plan"
        accept=".json,application/json"
        multiple={false}
        on.files={if value.first() is some(file) { plan_files.open(file) }}
      >
        <Icon name={icons.folder_open}/><span class="roomy">"Open"</span>
      </uploads.FileButton>
      <menus.Menu aria-label="File">
        view label() {
          <Icon name={icons.file}/><span class="roomy">"File"</span>
        }
        <menus.MenuItem on.click={editor.open(:new_site)}>"Start a new site"</menus.MenuItem>
        <menus.MenuItem on.click={plan_files.save()}>"Save to a file"</menus.MenuItem>
        <menus.MenuItem on.click={plan_files.open_example()}>"Open the example"</menus.MenuItem>
      </menus.Menu>
    </div>
  </header>
}
