// How much cable a mount needs.
import ./antenna { Antenna, Mount }
import ./site { Site }
import ./tower { Leg, Tower }
import ./units { to_float }

// This is for the drip loops and the connections at both ends, in metres.
pub const slack = 3

// In whole metres, rounded up. The cable runs from the cabinet to the ladder's leg, climbs that,
// goes the shorter way round the tower, and then out along the arm.
pub fn cable_length(site: Site, antenna: Antenna, mount: Mount) -> Int {
  height = to_float(mount.height)
  across = F64(faces_between(site.tower, site.ladder, mount.leg)) * site.tower.width_at(height)
  length = to_float(site.ground_run) + climb(site.tower, height) + across + to_float(antenna.arm)

  // Going by way of centimetres keeps a rounding error from adding a metre.
  (length * 100.0).round().to_int_clamped(0, 100_000).ceil_div(100) + slack
}

// A leaning leg is a little longer than it is high.
fn climb(tower: Tower, height: F64) -> F64 {
  leaning = min(height, to_float(tower.taper_end))
  leaning.hypot(tower.radius_at(0.0) - tower.radius_at(leaning)) + height - leaning
}

fn faces_between(tower: Tower, from: Leg, to: Leg) -> Int {
  one_way = (Int(from) - Int(to)).abs()
  min(one_way, tower.shape.leg_count - one_way)
}
