// The screen on which newcomers are placed.
import ../planner
import ../viewpoint
import ./inspector { Inspector }
import ./newcomers { Newcomers }
import ./side_view { SideView }
import ./top_view { TopView }
import ./wind_rose { WindRose }

pub view Workbench() {
  <div class="workbench">
    <div class="column choices">
      <Newcomers/>
      if viewpoint.selected is some(id) and planner.plan.antennas.get(id) is some(antenna) {
        <Inspector key={id} id={id} antenna={antenna}/>
      }
    </div>
    <SideView/>
    <div class="column dials"><TopView/><WindRose plan={planner.plan}/></div>
  </div>
}
