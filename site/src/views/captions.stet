// Lays out the antennas' names down the two sides of the side view, so that none overlaps.
import ../rules/geometry { origin }
import ./camera { Camera, side_height }
import ./scene { Piece }

pub const caption_height = 30.0

pub data Caption { piece: Piece, is_left: Bool, y: F64 }

// The names on the left stay above `left_end`. Any that this crowds out go on the right.
pub fn captions(camera: Camera, pieces: [Piece], left_end: F64 = side_height) -> List<Caption> {
  var wanted = pieces
    .map(piece => Caption { piece, is_left: is_left(camera, piece), y: camera.y(piece.height()) })
    .filter(caption => 0.0 <= caption.y <= side_height)
  wanted.sort_by(caption => -caption.piece.mount.height.units)
  on_left = wanted.count(caption => caption.is_left)
  var crowded_out = min(on_left, room_above(side_height)) - room_above(left_end)
  for edit caption in wanted {
    if caption.is_left and crowded_out > 0 {
      caption.is_left = false
      crowded_out -= 1
    }
  }

  spread(wanted.filter(caption => caption.is_left), left_end)
    + spread(wanted.filter(caption => not caption.is_left), side_height)
}

fn room_above(end: F64) -> Int {
  (end / caption_height).floor().to_int() else panic("it's finite")
}

// An antenna on the middle leg is named on the side that it faces.
fn is_left(camera: Camera, piece: Piece) -> Bool {
  camera.x(piece.footprint.pivot.toward(F64(piece.antenna.bearing), 0.1)) < camera.x(origin)
}

// Pushes each caption below the one before it, and then back up if that passes `end`. Those for
// which there's no room at all are left out.
fn spread(take column: List<Caption>, end: F64) -> List<Caption> {
  var limit = caption_height / 2.0
  for edit caption in column {
    caption.y = max(caption.y, limit)
    limit = caption.y + caption_height
  }

  limit = end - caption_height / 2.0
  for index in reverse 0..column.size {
    column[index].y = min(column[index].y, limit)
    limit = column[index].y - caption_height
  }

  column.filter(caption => caption.y >= caption_height / 2.0)
}
