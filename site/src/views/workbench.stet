// The screen on which newcomers are placed.
import ../placing
import ../planner
import ../viewpoint
import ./inspector { Inspector }
import ./mounts { Mounts }
import ./newcomers { Newcomers }
import ./side_view { SideView }
import ./top_view { TopView }
import ./ways { WaysToMakeRoom }
import ./wind_rose { WindRose }

pub view Workbench() {
  <div class="workbench">
    <div class="column choices">
      <Newcomers/>
      if viewpoint.selected is some(id) and planner.plan.antennas.get(id) is some(antenna) {
        <Inspector key={id} id={id} antenna={antenna}/>
      }
      if placing.judge is some(judge) and placing.options is some(survey) {
        <section class="panel" aria-label="Workable mounts">
          <header>
            <h2>"Workable mounts"</h2>
            if not survey.suggestions.is_empty() { <small>"Choose one to move it there"</small> }
          </header>
          <Mounts judge={judge} survey={survey} on.choose={placing.put_at(value)}/>
          if survey.suggestions.is_empty() { <WaysToMakeRoom judge={judge} has_buttons={true}/> }
        </section>
      }
    </div>
    <SideView/>
    <div class="column dials"><TopView/><WindRose plan={planner.plan}/></div>
  </div>
}
