// The tower from above, cut through at the selected antenna's height.
import ../rules/footprint { steel_at }
import ../rules/tower { Leg }
import ../viewpoint
import ./compass { Compass }
import ./overhead { Overhead, polar, ring, top_middle, top_size }
import ./scene { Piece }

// Antennas are drawn if they come within this many metres of the section.
const nearby = 1.5

pub view TopView() {
  live scene = viewpoint.scene
  live section = Overhead {
    tower: viewpoint.camera.tower,
    height: @scene.selected?.height() else viewpoint.camera.centre,
  }

  <section class="panel top-view" aria-label="Top view">
    <header>
      <h2>"Top view"</h2>
      <small>"Cut at {@section.height.to_fixed(1)} m"</small>
    </header>
    <svg
      id="top-view"
      viewBox="0 0 {top_size} {top_size}"
      role="img"
      aria-label="The tower from above"
    >
      <clipPath id="inside-ring"><circle cx={top_middle} cy={top_middle} r={ring}/></clipPath>
      <circle class="dial" cx={top_middle} cy={top_middle} r={ring}/>
      <Compass/>
      <g clip-path="url(#inside-ring)">
        <path
          class="steel"
          class.blocked={@scene.is_steel_in_the_way()}
          d={@section.path(steel_at(@section.tower, @section.height))}
        />
        for (piece, is_blocked) in @scene.beams() key piece.id {
          <path
            class="beam"
            class.blocked={is_blocked}
            d={@section.path(piece.footprint.beam.outline)}
          />
        }
        for piece in @scene.pieces if is_shown(piece, @section.height) {
          <TopPiece section={@section} piece={piece} on.pointerdown={viewpoint.select(piece.id)}/>
        }
      </g>
      for leg in @section.tower.legs() { <LegMark section={@section} leg={leg}/> }
      <Viewer bearing={viewpoint.camera.standpoint()}/>
    </svg>
  </section>
}

fn is_shown(piece: Piece, height: F64) -> Bool {
  body = piece.footprint.body
  piece.is_in_the_way or body.bottom - nearby < height < body.top + nearby
}

view TopPiece(section: Overhead, piece: Piece, ...g) {
  shape = piece.footprint
  (x, y) = (section.x(shape.face), section.y(shape.face))

  <g
    class="piece {piece.antenna.status.name}"
    class.selected={piece.is_selected}
    class.in-the-way={piece.is_in_the_way}
    data-id={piece.id}
    ...
  >
    <title>{piece.antenna.name}</title>
    <circle class="grip" cx={section.x(shape.pivot)} cy={section.y(shape.pivot)} r="28"/>
    <path class="hub" d={section.path(shape.arm.outline)}/>
    <path class="shell-part" d={section.path(shape.body.outline)}/>
    <path
      class="hub aim"
      d="M0 0V-11L-4 -9L0 -18L4 -9L0 -11"
      transform="translate({x} {y}) rotate({piece.antenna.bearing})"
    />
  </g>
}

view LegMark(section: Overhead, leg: Leg) {
  spot = section.tower.leg_at(leg, section.height)

  <g class="leg">
    <circle cx={section.x(spot)} cy={section.y(spot)} r="9"/>
    <text x={section.x(spot)} y={section.y(spot)}>{leg.letter}</text>
  </g>
}

// Shows where the side view is seen from.
view Viewer(bearing: F64) {
  (x, y) = polar(bearing, ring)

  <g class="viewer" transform="translate({x} {y}) rotate({bearing})">
    <title>"The side view is seen from here"</title>
    <path d="M-11 0Q0 -11 11 0Q0 11 -11 0Z"/>
    <circle r="3"/>
  </g>
}
