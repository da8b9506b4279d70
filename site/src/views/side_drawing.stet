// The side view's drawing, which passes its events to side_dragging, side_scrolling and side_keys.
import ../dragging
import ../placing
import ../planner
import ../rules/step { lower_edge, upper_edge }
import ../rules/survey { Stretch }
import ../rules/units { to_float }
import ../viewpoint
import ./camera { Camera, side_height, side_width }
import ./elevation { Elevation }
import ./side_dragging
import ./side_keys
import ./side_scrolling
import ./stroke { stripe_width }

// A newcomer that's on the ground waits in a box, to the right of the ruler and below the names.
const box_left = 52.0
const box_top = 600.0

pub view SideDrawing() {
  live is_waiting = placing.movable is some(newcomer) and newcomer.antenna.mount is none

  <svg
    id="side-view"
    class="sky"
    class.dragging={dragging.is_on}
    viewBox="0 0 {side_width} {side_height}"
    role="application"
    aria-label="The tower from the side. The arrow keys move the selected newcomer."
    tabindex="0"
    on.keydown={side_keys.nudge(event)}
    on.pointerdown={side_dragging.press(event)}
    on.pointermove={side_dragging.slide(event)}
    on.pointerup={if side_dragging.let_go(event) { dragging.drop() }}
    on.pointercancel={if side_dragging.let_go(event) { planner.end_trial() }}
    on.wheel={side_scrolling.turn_wheel(event)}
  >
    if placing.options is some(options) {
      for index, stretch in options.stretches if stretch.verdict == :workable key index {
        <Room camera={viewpoint.camera} stretch={stretch}/>
      }
    }
    <Elevation
      camera={viewpoint.camera}
      scene={viewpoint.scene}
      left_end={if @is_waiting { box_top } else { side_height }}
      on.press={side_dragging.touch(:antenna(value))}
    />
    if @is_waiting {
      <g
        class="piece newcomer waiting"
        transform="translate({box_left} {box_top})"
        on.pointerdown={side_dragging.touch(:waiting_newcomer)}
      >
        <rect y="4" width="88" height="84" rx="10"/>
        <ellipse class="shell-part" cx="39" cy="29" rx="13" ry="19"/>
        <ellipse class="radome" cx="49" cy="29" rx="13" ry="19"/>
        <text x="44" y="64">"Drag it " <tspan x="44" dy="15">"onto a leg"</tspan></text>
      </g>
    }
  </svg>
}

// Lights up a length of leg where the newcomer would work.
view Room(camera: Camera, stretch: Stretch) {
  (bottom, top) = (lower_edge(stretch.first), upper_edge(stretch.last))
  bend = to_float(camera.tower.taper_end).clamp(bottom, top)

  <path
    class="room"
    stroke-width={stripe_width}
    d="M{[bottom, bend, top].map(height => camera.on_leg(stretch.leg, height)).join("L")}"
  />
}
