// A planner for finding room for new antennas on a crowded tower.
import ./planner
import ./views/side_view { SideView }
import ./views/top_view { TopView }

view Page() {
  <div class="app">
    <header class="top-bar"><h1>{planner.plan.site.name}</h1></header>
    <main class="workbench">
      <SideView/>
      <div class="column dials"><TopView/></div>
    </main>
  </div>
}
