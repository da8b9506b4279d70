// Lays out the antennas' names down the two sides of the side view, so that none overlaps
// another, or an antenna if that can be helped.
import ../rules/geometry { origin }
import ./camera { Camera, side_height, side_width }
import ./lettering { Lettering, lettering, name_room }
import ./scene { Piece }

pub const caption_height = 30.0

// No name comes closer than this to the edge of the drawing.
const edge_gap = 4.0

// The names run outward from these two lines. The right one moves in if its names need more room.
const left_column = edge_gap + name_room
const usual_right_column = side_width - 124.0

// `x` is the end of the name that's nearer the tower.
pub data Caption { piece: Piece, name: Lettering, is_left: Bool, x: F64 = 0.0, y: F64 }

// The names on the left stay above `left_end`. Any that this crowds out go on the right.
pub fn captions(camera: Camera, pieces: [Piece], left_end: F64 = side_height) -> List<Caption> {
  var wanted = pieces
    .map(piece => Caption {
      piece,
      name: lettering(piece.antenna.name),
      is_left: is_left(camera, piece),
      y: camera.y(piece.height()),
    })
    .filter(caption => 0.0 <= caption.y <= side_height)
  wanted.sort_by(caption => -caption.piece.mount.height.units)
  on_left = wanted.count(caption => caption.is_left)
  var crowded_out = min(on_left, room_above(side_height)) - room_above(left_end)
  for edit caption in wanted {
    if caption.is_left and crowded_out > 0 {
      caption.is_left = false
      crowded_out -= 1
    }
  }

  var right_column = usual_right_column
  for caption in wanted {
    if caption.is_left { continue }
    right_column = min(right_column, side_width - edge_gap - caption.name.width)
  }

  for edit caption in wanted {
    caption.x = if caption.is_left { left_column } else { right_column }
  }

  on_the_left = bands(camera, pieces, 0.0, left_column)
  on_the_right = bands(camera, pieces, right_column, side_width) + [zoom_buttons]
  arrange(wanted.filter(caption => caption.is_left), left_end, on_the_left)
    + arrange(wanted.filter(caption => not caption.is_left), side_height, on_the_right)
}

// A caption would touch something if its middle were between `top` and `bottom`.
data Band { top: F64, bottom: F64, is_selected: Bool }

// They're at the foot of the right side, where an antenna mustn't push a name.
const zoom_buttons = Band { top: side_height - 90.0, bottom: side_height, is_selected: false }

// The bands of the antennas that reach in between two lines.
fn bands(camera: Camera, pieces: [Piece], left: F64, right: F64) -> List<Band> {
  margin = caption_height / 2.0 + 3.0
  pieces.filter_map(piece => {
    body = piece.footprint.body
    xs = body.outline.map(corner => camera.x(corner))
    if xs.all(x => x < left) or xs.all(x => x > right) { return none }
    (top, bottom) = (camera.y(body.top) - margin, camera.y(body.bottom) + margin)
    some(Band { top, bottom, is_selected: piece.is_selected })
  })
}

// No name is left out for an antenna's sake. If they can't keep off all of the antennas, they keep
// off the selected one, so that it can be taken hold of.
fn arrange(column: [Caption], end: F64, taken: [Band]) -> List<Caption> {
  for avoided in [taken, taken.filter(band => band.is_selected)] {
    laid_out = spread(column, end, avoided)
    if laid_out.size == column.size { return laid_out }
  }

  spread(column, end, [])
}

fn room_above(end: F64) -> Int {
  (end / caption_height).floor().to_int() else panic("it's finite")
}

// An antenna on the middle leg is named on the side that it faces.
fn is_left(camera: Camera, piece: Piece) -> Bool {
  camera.x(piece.footprint.pivot.toward(F64(piece.antenna.bearing), 0.1)) < camera.x(origin)
}

// Pushes each caption below the one before it and out of the bands, and then back up if that passes
// `end`. Those for which there's no room at all are left out.
fn spread(take column: List<Caption>, end: F64, avoided: [Band]) -> List<Caption> {
  var limit = caption_height / 2.0
  for edit caption in column {
    caption.y = max(caption.y, limit)
    while band_at(avoided, caption.y) is some(band) { caption.y = band.bottom }
    limit = caption.y + caption_height
  }

  limit = end - caption_height / 2.0
  for index in reverse 0..column.size {
    column[index].y = min(column[index].y, limit)
    while band_at(avoided, column[index].y) is some(band) { column[index].y = band.top }
    limit = column[index].y - caption_height
  }

  column.filter(caption => caption.y >= caption_height / 2.0)
}

fn band_at(avoided: [Band], y: F64) -> Band? {
  avoided.first_where(band => band.top < y < band.bottom)
}
