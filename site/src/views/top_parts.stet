// The things that are drawn in the top view.
import ../rules/tower { Leg }
import ../wording
import ./overhead { Overhead, polar, ring }
import ./scene { Piece }

// An antenna that's wholly above or below the cut is faint.
pub view TopPiece(section: Overhead, piece: Piece, ...g) {
  shape = piece.footprint
  (x, y) = (section.x(shape.face), section.y(shape.face))

  <g
    class="piece {piece.antenna.status.name}"
    class.selected={piece.is_selected}
    class.in-the-way={piece.is_in_the_way}
    class.off-level={not piece.is_in_the_way and not piece.footprint.body.spans(section.height)}
    data-tip="{piece.antenna.name}, at {wording.metres(piece.mount.height)}"
    data-id={piece.id}
    ...
  >
    <circle class="grip" cx={section.x(shape.pivot)} cy={section.y(shape.pivot)} r="28"/>
    <path class="hub" d={section.path(shape.arm.outline)}/>
    <path class="shell-part" d={section.path(shape.body.outline)}/>
    <path
      class="hub aim"
      d="M0 0V-11L-4 -9L0 -18L4 -9L0 -11"
      transform="translate({x} {y}) rotate({piece.antenna.bearing})"
    />
  </g>
}

pub view LegMark(section: Overhead, leg: Leg) {
  spot = section.tower.leg_at(leg, section.height)

  <g class="leg">
    <circle cx={section.x(spot)} cy={section.y(spot)} r="9"/>
    <text x={section.x(spot)} y={section.y(spot)}>{leg.letter}</text>
  </g>
}

// Shows where the side view is seen from.
pub view Viewer(bearing: F64) {
  (x, y) = polar(bearing, ring)

  <g
    class="viewer"
    transform="translate({x} {y}) rotate({bearing})"
    data-tip="The side view is seen from here"
  >
    <path d="M-11 0Q0 -11 11 0Q0 11 -11 0Z"/>
    <circle r="3"/>
  </g>
}
