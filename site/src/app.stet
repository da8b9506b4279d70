// A planner for finding room for new antennas on a crowded tower.
import ./planner
import ./views/workbench { Workbench }

view Page() {
  <div class="app">
    <header class="top-bar"><h1>{planner.plan.site.name}</h1></header>
    <main><Workbench/></main>
  </div>
}
