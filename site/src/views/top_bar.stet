// The site's name, and the commands that apply to the whole plan.
import icons { Icon }
import widgets/menus
import ../editor
import ../planner

pub view TopBar(children: view()) {
  <header class="top-bar">
    <Icon name={icons.radio_tower} class="logo"/>
    <hgroup>
      <p>"Tower Antenna Space Planner"</p>
      <h1>{planner.plan.site.name}</h1>
    </hgroup>
    children()
    <div class="commands">
      <button
        class="ghost icon"
        aria-label="Undo"
        data-tip="Undo"
        disabled={not planner.can_undo}
        on.click={planner.step_back()}
      >
        <Icon name={icons.undo_2}/>
      </button>
      <button
        class="ghost icon"
        aria-label="Redo"
        data-tip="Redo"
        disabled={not planner.can_redo}
        on.click={planner.step_forward()}
      >
        <Icon name={icons.redo_2}/>
      </button>
      <button aria-label="Tower and allowance" on.click={editor.open(:site(planner.saved.site))}>
        <Icon name={icons.sliders_horizontal}/><span class="roomy">"Tower and allowance"</span>
      </button>
      <menus.Menu aria-label="File">
        view label() {
          <Icon name={icons.folder_open}/><span class="roomy">"File"</span>
        }
        <menus.MenuItem on.click={editor.open(:new_site)}>"Start a new site"</menus.MenuItem>
      </menus.Menu>
    </div>
  </header>
}
