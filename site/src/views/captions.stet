// Lays out the antennas' names down the two sides of the side view, so that none overlaps.
import ../rules/geometry { origin }
import ./camera { Camera, side_height }
import ./scene { Piece }

pub const caption_height = 30.0

pub data Caption { piece: Piece, is_left: Bool, y: F64 }

pub fn captions(camera: Camera, pieces: [Piece]) -> List<Caption> {
  var wanted = pieces
    .map(piece => Caption { piece, is_left: is_left(camera, piece), y: camera.y(piece.height()) })
    .filter(caption => 0.0 <= caption.y <= side_height)
  wanted.sort_by(caption => -caption.piece.mount.height.units)
  spread(wanted.filter(caption => caption.is_left))
    + spread(wanted.filter(caption => not caption.is_left))
}

// An antenna on the middle leg is named on the side that it faces.
fn is_left(camera: Camera, piece: Piece) -> Bool {
  camera.x(piece.footprint.pivot.toward(F64(piece.antenna.bearing), 0.1)) < camera.x(origin)
}

// Pushes each caption below the one before it, and then back up if that leaves the drawing. Those
// for which there's no room at all are left out.
fn spread(take column: List<Caption>) -> List<Caption> {
  var limit = caption_height / 2.0
  for edit caption in column {
    caption.y = max(caption.y, limit)
    limit = caption.y + caption_height
  }

  limit = side_height - caption_height / 2.0
  for index in reverse 0..column.size {
    column[index].y = min(column[index].y, limit)
    limit = column[index].y - caption_height
  }

  column.filter(caption => caption.y >= caption_height / 2.0)
}
