// The space that a mounted antenna fills, and the space that its beam needs.
import ./antenna { Antenna, Body, Mount }
import ./geometry { Point, Solid, origin, strip }
import ./tower { Tower }
import ./units { Metres, to_float }
import ./wind { depth_of }

// A beam needs this much room on every side of the antenna's face.
pub const beam_margin: Metres = 0.2

// A panel serves a sector, so its beam spreads by this many degrees to each side.
pub const panel_spread = 32.5

// This is far enough to pass everything on the widest tower.
const beam_reach = 50.0

const arm_width = 0.1

// The steel stands this far beyond the middle of each leg.
const leg_thickness = 0.1

pub data Footprint {
  // The end of the arm, where the back of the antenna is fixed.
  pivot: Point,
  face: Point,
  arm: Solid,
  body: Solid,
  beam: Solid,
  // The beam reaches lower than the antenna does, so this covers both.
  meets_ground: Bool,
}

// The most height that an antenna, its arm and its beam take, in centimetres.
pub spec fn headroom(antenna: Antenna) -> Int {
  max(antenna.body.length().units + 2 * beam_margin.units, antenna.bracket.units)
}

// Whether a solid is within a band that's this many centimetres tall, with its middle at the mount.
pub spec fn stays_near(solid: Solid, mount: Mount, centimetres: Int) -> Bool {
  opaque
  -10.0 <= solid.bottom <= solid.top <= 160.0
    and solid.bottom * 200.0 >= F64(2 * mount.height.units - centimetres) - 0.001
    and solid.top * 200.0 <= F64(2 * mount.height.units + centimetres) + 0.001
}

pub fn footprint(tower: Tower, antenna: Antenna, mount: Mount) -> Footprint {
  claim stays_near(result.arm, mount, headroom(antenna))
  claim stays_near(result.body, mount, headroom(antenna))
  claim stays_near(result.beam, mount, headroom(antenna))

  height = to_float(mount.height)
  (leg, outward) = (tower.leg_at(mount.leg, height), tower.leg_bearing(mount.leg))
  (reach, aim) = (to_float(antenna.arm), F64(antenna.bearing))
  (width, length) = (to_float(antenna.body.width()), antenna.body.length())
  pivot = leg.toward(outward, reach)
  depth = depth_of(antenna.body)
  face = pivot.toward(aim, depth)
  Footprint {
    pivot,
    face,
    arm: centred(strip(leg, outward, reach, arm_width, arm_width), mount, antenna.bracket),
    body: centred(strip(pivot, aim, depth, width, width), mount, length),
    beam: centred(beam_outline(antenna.body, face, aim), mount, length + beam_margin * 2),
    meets_ground: mount.height * 2 < length + beam_margin * 2,
  }
}

// An antenna's status, where it is now and what's agreed make no difference to its footprint at a
// mount.
pub proof fn same_shape(tower: Tower, antenna: Antenna, other: Antenna) {
  require other
    == Antenna { ..antenna, status: other.status, mount: other.mount, agreed: other.agreed }
  claim every mount: Mount {
    identical(footprint(tower, other, mount), footprint(tower, antenna, mount))
  }
}

fn centred(take outline: List<Point>, mount: Mount, length: Metres) -> Solid {
  require 0.0 <= length <= 10.0
  claim every tall in length.units..=1000 { stays_near(result, mount, tall) }

  (middle, half) = (to_float(mount.height), to_float(length) / 2.0)
  Solid { outline, bottom: middle - half, top: middle + half }
}

fn beam_outline(body: Body, face: Point, aim: F64) -> List<Point> {
  width = to_float(body.width() + beam_margin * 2)
  spread = if body is :panel(_, _) { beam_reach * panel_spread.to_radians().tan() } else { 0.0 }
  strip(face, aim, beam_reach, width, width + 2.0 * spread)
}

// The tower's cross-section. The bracing isn't known, so all that's within the legs counts as
// steel.
pub fn steel_at(tower: Tower, height: F64) -> List<Point> {
  radius = tower.radius_at(height) + leg_thickness
  tower.legs().map(leg => origin.toward(tower.leg_bearing(leg), radius))
}

// Whether a solid meets the tower, which is never wider than at the solid's bottom.
pub fn meets_steel(tower: Tower, solid: Solid) -> Bool {
  solid.meets(Solid {
    outline: steel_at(tower, solid.bottom),
    bottom: 0.0,
    top: to_float(tower.height),
  })
}

// Whether an antenna or its arm is in a solid.
pub fn Footprint.is_in(self, solid: Solid) -> Bool { @body.meets(solid) or @arm.meets(solid) }
