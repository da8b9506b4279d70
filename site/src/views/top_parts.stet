// The things that are drawn in the top view.
import ../rules/tower { Leg }
import ../rules/units { to_float }
import ../wording
import ./overhead { Overhead, polar, ring }
import ./scene { Piece }

// An antenna that's wholly above or below the cut is faint.
pub view TopPiece(section: Overhead, piece: Piece, ...g) {
  shape = piece.footprint
  (x, y) = (section.x(shape.face), section.y(shape.face))

  <g
    class="piece {piece.antenna.status.name}"
    class.selected={piece.is_selected}
    class.in-the-way={piece.is_in_the_way}
    class.off-level={not piece.is_in_the_way and not piece.footprint.body.spans(section.height)}
    data-tip="{piece.antenna.name}, at {wording.metres(piece.mount.height)}"
    data-id={piece.id}
    ...
  >
    <circle class="grip" cx={section.x(shape.pivot)} cy={section.y(shape.pivot)} r="28"/>
    <path class="hub" d={section.path(shape.arm.outline)}/>
    <path class="shell-part" d={section.path(shape.body.outline)}/>
    <path
      class="hub aim"
      d="M0 0V-11L-4 -9L0 -18L4 -9L0 -11"
      transform="translate({x} {y}) rotate({piece.antenna.bearing})"
    />
  </g>
}

const mark_radius = 9.0

// The letter stands in from its leg where it would hide an antenna that's on a short arm. It goes
// no more than halfway to the middle, so that it's still nearest to its own leg.
pub view LegMark(section: Overhead, leg: Leg, pieces: [Piece]) {
  tower = section.tower
  shortest_arm = pieces.filter(it => it.mount.leg == leg).map(it => it.antenna.arm).min()
  overlap = shortest_arm.map(arm => (mark_radius + 2.0) / section.scale - to_float(arm)) else 0.0
  inset = overlap.clamp(0.0, tower.radius_at(section.height) / 2.0)
  spot = tower.leg_at(leg, section.height).toward(tower.leg_bearing(leg), -inset)

  <g class="leg">
    <circle cx={section.x(spot)} cy={section.y(spot)} r={mark_radius}/>
    <text x={section.x(spot)} y={section.y(spot)}>{leg.letter}</text>
  </g>
}

// Shows where the side view is seen from.
pub view Viewer(bearing: F64) {
  (x, y) = polar(bearing, ring)

  <g
    class="viewer"
    transform="translate({x} {y}) rotate({bearing})"
    data-tip="The side view is seen from here"
  >
    <path d="M-11 0Q0 -11 11 0Q0 11 -11 0Z"/>
    <circle r="3"/>
  </g>
}
