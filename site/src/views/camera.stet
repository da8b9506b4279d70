// Where things fall in the side view, which shows the tower to scale and without perspective.
import ../rules/geometry { Point }
import ../rules/tower { Leg, Tower }
import ../rules/units { to_float }

// The size of the drawing, in its own units.
pub const side_width = 520.0
pub const side_height = 720.0

// The ruler takes the left edge, so the tower is a little right of centre.
const middle_x = 272.0

// These are in metres.
const closest_span = 10.0
const headroom = 3.0

// `span` metres of the tower are in view, round the height `centre`. The viewer stands on the side
// of the `front` leg.
pub type Camera {
  pub readonly tower: Tower,
  pub readonly front: Leg,
  pub readonly centre: F64,
  pub readonly span: F64,
}

// The nearest camera to the one asked for that doesn't stray from the tower.
pub fn Camera.new(tower: Tower, front: Leg, centre: F64, span: F64) -> Camera {
  shown = span.clamp(closest_span, widest_span(tower))
  lowest = shown / 2.0 - headroom
  Camera {
    tower,
    front: if tower.has(front) { front } else { :a },
    centre: centre.clamp(lowest, lowest + (widest_span(tower) - shown)),
    span: shown,
  }
}

pub fn Camera.whole(tower: Tower) -> Camera { Camera(tower, :a, 0.0, widest_span(tower)) }

fn widest_span(tower: Tower) -> F64 { to_float(tower.height) + 2.0 * headroom }

pub fn Camera.can_zoom_in(self) -> Bool { @span > closest_span }
pub fn Camera.can_zoom_out(self) -> Bool { @span < widest_span(@tower) }

// The drawing's units to a metre.
pub fn Camera.scale(self) -> F64 { side_height / @span }

// The viewer's bearing from the tower. Four legs are seen from a little to one side, which spaces
// them evenly, so that none hides another.
pub fn Camera.standpoint(self) -> F64 {
  @tower.leg_bearing(@front) + if @tower.shape == :square { 18.4 } else { 0.0 }
}

pub fn Camera.x(self, point: Point) -> F64 {
  middle_x + point.along(@standpoint() - 90.0) * @scale()
}

pub fn Camera.y(self, height: F64) -> F64 { side_height / 2.0 - (height - @centre) * @scale() }
pub fn Camera.height_at(self, y: F64) -> F64 { @centre + (side_height / 2.0 - y) / @scale() }

// This is positive on the viewer's side of the tower.
pub fn Camera.nearness(self, point: Point) -> F64 { point.along(@standpoint()) }

// A point on a leg, as a path names it.
pub fn Camera.on_leg(self, leg: Leg, height: F64) -> Text {
  "{@x(@tower.leg_at(leg, height)).to_fixed(1)} {@y(height).to_fixed(1)}"
}
