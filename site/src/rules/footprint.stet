// The space that a mounted antenna fills, and the space that its beam needs.
import ./antenna { Antenna, Body, Mount }
import ./geometry { Point, Solid, origin, strip }
import ./tower { Tower }
import ./units { to_float }
import ./wind { depth_of }

// A beam needs this much room on every side of the antenna's face, in metres.
pub const beam_margin = 0.2

// A panel serves a sector, so its beam spreads by this many degrees to each side.
pub const panel_spread = 32.5

// This is far enough to pass everything on the widest tower.
const beam_reach = 50.0

const arm_width = 0.1

// The steel stands this far beyond the middle of each leg.
const leg_thickness = 0.1

pub data Footprint {
  // The end of the arm, where the back of the antenna is fixed.
  pivot: Point,
  face: Point,
  arm: Solid,
  body: Solid,
  beam: Solid,
}

pub fn footprint(tower: Tower, antenna: Antenna, mount: Mount) -> Footprint {
  height = to_float(mount.height)
  (leg, outward) = (tower.leg_at(mount.leg, height), tower.leg_bearing(mount.leg))
  (reach, aim) = (to_float(antenna.arm), F64(antenna.bearing))
  (width, length) = (to_float(antenna.body.width()), to_float(antenna.body.length()))
  pivot = leg.toward(outward, reach)
  depth = depth_of(antenna.body)
  face = pivot.toward(aim, depth)
  Footprint {
    pivot,
    face,
    arm: centred(
      strip(leg, outward, reach, arm_width, arm_width),
      height,
      to_float(antenna.bracket),
    ),
    body: centred(strip(pivot, aim, depth, width, width), height, length),
    beam: centred(beam_outline(antenna.body, face, aim), height, length + 2.0 * beam_margin),
  }
}

fn centred(take outline: List<Point>, height: F64, length: F64) -> Solid {
  Solid { outline, bottom: height - length / 2.0, top: height + length / 2.0 }
}

fn beam_outline(body: Body, face: Point, aim: F64) -> List<Point> {
  width = to_float(body.width()) + 2.0 * beam_margin
  spread = if body is :panel(_, _) { beam_reach * panel_spread.to_radians().tan() } else { 0.0 }
  strip(face, aim, beam_reach, width, width + 2.0 * spread)
}

// The tower's cross-section. The bracing isn't known, so all that's within the legs counts as
// steel.
pub fn steel_at(tower: Tower, height: F64) -> List<Point> {
  radius = tower.radius_at(height) + leg_thickness
  tower.legs().map(leg => origin.toward(tower.leg_bearing(leg), radius))
}

// Whether a solid meets the tower, which is never wider than at the solid's bottom.
pub fn meets_steel(tower: Tower, solid: Solid) -> Bool {
  solid.meets(Solid {
    outline: steel_at(tower, solid.bottom),
    bottom: 0.0,
    top: to_float(tower.height),
  })
}

// Whether an antenna or its arm is in a solid.
pub fn Footprint.is_in(self, solid: Solid) -> Bool { @body.meets(solid) or @arm.meets(solid) }
