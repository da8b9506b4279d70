// The tower from above, cut through at the selected antenna's height. Dragging a newcomer here
// takes it round to another leg.
import ../dragging
import ../placing
import ../planner
import ../rules/antenna { Mount }
import ../rules/footprint { footprint, steel_at }
import ../rules/judge { Judge }
import ../rules/step { height_of, level_near }
import ../rules/tower { Height, Tower }
import ../rules/units { to_float }
import ../viewpoint
import ../wording
import ./compass { Compass }
import ./hand { Gesture, Hand }
import ./overhead { Overhead, ring, top_middle, top_size }
import ./pointer { spot_of }
import ./scene { Piece }
import ./top_parts { LegMark, TopPiece, Viewer }

pub view TopView() {
  // A drag holds the height at which it began, and keeps to that wherever a leg has room there.
  var hand = Hand<Height>.new()

  live scene = viewpoint.scene
  live height = @scene.selected?.mount.height else height_of(level_near(viewpoint.camera.centre))
  live pieces = @scene.seen_from_above(to_float(@height))
  live section = section_showing(@pieces, placing.judge, viewpoint.camera.tower, @height)

  // Unlike the side view, this has nothing to scroll, so only a press on an antenna counts. And any
  // such press selects it, even by another button or a second finger.
  fn press(event: PointerEvent) {
    some(:antenna(id)) = @hand.take_target() else return
    viewpoint.select(id)
    if event.button != 0 or dragging.is_on { return }
    @hand.press(event.id, spot_of(event, top_size, top_size), @height)
    dragging.pick_up()
  }

  // Unlike in the side view, a move near the start is passed over even after the drag has begun.
  fn slide(event: PointerEvent) {
    if not @hand.slide(event.id, spot_of(event, top_size, top_size)) { return }
    Gesture { hold, stroke, .. } = @hand.gesture else return
    if stroke.end.is_near(stroke.start) { return }
    dragging.carry_to(Mount { leg: @section.leg_nearest(stroke.end), height: hold })
  }

  <section class="panel top-view" aria-label="Top view">
    <header>
      <h2>"Top view"</h2>
      <small>"Cut at {wording.metres(@height)}"</small>
    </header>
    <svg
      id="top-view"
      class.dragging={dragging.is_on}
      viewBox="0 0 {top_size} {top_size}"
      role="img"
      aria-label="The tower from above"
      on.pointerdown={press(event)}
      on.pointermove={slide(event)}
      on.pointerup={if @hand.let_go(event.id) { dragging.drop() }}
      on.pointercancel={if @hand.let_go(event.id) { planner.end_trial() }}
    >
      <clipPath id="inside-ring"><circle cx={top_middle} cy={top_middle} r={ring}/></clipPath>
      <circle class="dial" cx={top_middle} cy={top_middle} r={ring}/>
      <Compass/>
      <g clip-path="url(#inside-ring)">
        <path
          class="steel"
          class.blocked={@scene.is_steel_in_the_way()}
          d={@section.path(steel_at(@section.tower, @section.height))}
        />
        for (piece, is_blocked) in @scene.beams() key piece.id {
          <path
            class="beam"
            class.blocked={is_blocked}
            d={@section.path(piece.footprint.beam.outline)}
          />
        }
        for piece in @pieces {
          <TopPiece
            section={@section}
            piece={piece}
            on.pointerdown={@hand.touch(:antenna(piece.id))}
          />
        }
        if placing.judge is some(judge) {
          for leg in @section.tower.legs() if leg != @scene.selected?.mount.leg {
            <Ghost section={@section} judge={judge} mount={Mount { leg, height: @height }}/>
          }
        }
      </g>
      for leg in @section.tower.legs() {
        <LegMark section={@section} leg={leg} pieces={@pieces}/>
      }
      <Viewer bearing={viewpoint.camera.standpoint()}/>
    </svg>
  </section>
}

// This has room for the newcomer on every leg, so its outlines are whole too, and the scale stays
// as it is while it's dragged round.
fn section_showing(pieces: [Piece], judge: Judge?, tower: Tower, height: Height) -> Overhead {
  var shapes = pieces.map(piece => piece.footprint)
  if judge is some(it) {
    shapes.append(tower.legs().map(leg => footprint(tower, it.antenna, Mount { leg, height })))
  }

  Overhead(tower, to_float(height), shapes)
}

// Shows how the newcomer would stand on another leg at this height, and whether that would work.
view Ghost(section: Overhead, judge: Judge, mount: Mount) {
  verdict = judge.verdict(mount)

  if verdict != :no_room {
    <path
      class="ghost-mount {verdict.name}"
      data-leg={mount.leg.name}
      d={section.path(footprint(section.tower, judge.antenna, mount).body.outline)}
      on.pointerdown={if event.button == 0 and not dragging.is_on { placing.put_at(mount) }}
      data-tip="Leg {mount.leg.letter}: {verdict.label}"
    />
  }
}
