// What the side view and the top view both draw.
import ../rules/antenna { Antenna, Mount }
import ../rules/clearance { Obstruction, obstructions }
import ../rules/footprint { Footprint, footprint }
import ../rules/plan { Id, Plan }
import ../rules/units { to_float }

pub data Piece {
  key id: Id,
  antenna: Antenna,
  mount: Mount,
  footprint: Footprint,
  is_selected: Bool,
  // Whether this and the selected antenna are in each other's way.
  is_in_the_way: Bool,
}

pub fn Piece.height(self) -> F64 { to_float(@mount.height) }

pub data Scene { pieces: List<Piece>, selected: Piece?, obstructions: List<Obstruction> }

pub fn Scene.of(plan: Plan, selected: Id?) -> Scene {
  found = obstructions_of(plan, selected) else []
  pieces = plan.antennas.filter_map((id, antenna) => {
    mount = try antenna.mount
    some(Piece {
      id,
      antenna,
      mount,
      footprint: footprint(plan.site.tower, antenna, mount),
      is_selected: id == selected,
      is_in_the_way: found.any(obstruction => obstruction.other() == id),
    })
  })

  Scene { selected: pieces.first_where(piece => piece.is_selected), pieces, obstructions: found }
}

fn obstructions_of(plan: Plan, selected: Id?) -> List<Obstruction>? {
  id = try selected
  antenna = try plan.antennas.get(id)
  obstructions(plan, id, antenna, try antenna.mount)
}

pub fn Scene.is_beam_blocked(self) -> Bool {
  @obstructions.any(
    obstruction => obstruction is :ground_in_beam
      | :steel_in_beam
      | :own_arm_in_beam
      | :beam_blocked_by(_)
  )
}

pub fn Scene.is_steel_in_the_way(self) -> Bool {
  @obstructions.any(obstruction => obstruction is :steel_in_beam | :touches_steel)
}

// The beams to draw, and whether each is blocked. They're the selected antenna's, and any that it's
// standing in.
pub fn Scene.beams(self) -> List<(Piece, Bool)> {
  @pieces.filter_map(piece => {
    if piece.is_selected { return some((piece, @is_beam_blocked())) }
    if @obstructions.has(:blocks_beam_of(piece.id)) { some((piece, true)) } else { none }
  })
}

// The antennas within a metre and a half of a height, from the bottom up and then the selected one.
pub fn Scene.seen_from_above(self, height: F64) -> List<Piece> {
  @pieces
    .filter(piece => piece.is_in_the_way or piece.footprint.body.spans(height, margin: 1.5))
    .sorted_by(piece => (piece.is_selected, piece.mount.height.units))
}
