// The whole height of each leg as a lane, coloured by whether the selected newcomer could go there.
// It also works as the side view's scroll bar.
import ../placing
import ../rules/judge { Verdict }
import ../rules/step { lower_edge, upper_edge }
import ../rules/tower { Leg }
import ../rules/units { to_float }
import ../viewpoint

pub view LegMap() {
  var is_held = false

  live camera = viewpoint.camera
  live tower_height = to_float(@camera.tower.height)

  fn look(event: PointerEvent) {
    if @is_held {
      viewpoint.look_at((1.0 - event.y / event.height) * @tower_height)
    }
  }

  <div class="leg-map" role="img" aria-label="A map of the room on each leg">
    <div class="letters">
      for leg in @camera.tower.legs() { <span>{leg.letter}</span> }
    </div>
    <div
      class="lanes"
      on.pointerdown={
        @is_held = event.button == 0
        look(event)
      }
      on.pointermove={look(event)}
      on.pointerup={@is_held = false}
      on.pointercancel={@is_held = false}
    >
      for leg in @camera.tower.legs() { <Lane leg={leg} tower_height={@tower_height}/> }
      <Band
        class="window"
        from={@camera.centre - @camera.span / 2.0}
        to={@camera.centre + @camera.span / 2.0}
        of={@tower_height}
      />
    </div>
  </div>
}

view Lane(leg: Leg, tower_height: F64) {
  <div class="lane" data-leg={leg.name}>
    if placing.options is some(options) {
      for stretch in options.stretches if stretch.leg == leg key stretch.first {
        <Band
          class="stretch {stretch.verdict.name}"
          from={lower_edge(stretch.first)}
          to={upper_edge(stretch.last)}
          of={tower_height}
        />
      }
    }
    for piece in viewpoint.scene.pieces if piece.mount.leg == leg {
      <Band
        class="taken {piece.antenna.status.name}"
        class.selected={piece.is_selected}
        from={piece.footprint.arm.bottom}
        to={piece.footprint.arm.top}
        of={tower_height}
      />
    }
  </div>
}

// A box between two heights, on a tower whose own height is `of`.
view Band(from: F64, to: F64, of: F64, ...div) {
  (bottom, top) = (max(from, 0.0) * 100.0 / of, min(to, of) * 100.0 / of)

  <div style.bottom="{bottom.round_to(2)}%" style.height="{(top - bottom).round_to(2)}%" ...></div>
}

pub view LegMapKey() {
  <ul class="key" aria-label="Key to the map of the legs">
    for verdict in [Verdict.workable, :obstructed, :overloaded, :out_of_range] {
      <li class={verdict.name}>{verdict.label}</li>
    }
  </ul>
}
