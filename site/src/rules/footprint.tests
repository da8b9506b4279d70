import ./fixtures { square_tower }
import ./tower { Shape }
import ./units { Bearing }

test "on any leg of any tower, an antenna and its beam point along its bearing" (
  antenna: Antenna,
  mount: Mount,
  shape: Shape,
  leg_a_bearing: Bearing,
) {
  tower = Tower { ..square_tower, shape, leg_a_bearing, base_width: 9.0 }
  shown = footprint(tower, antenna, mount)
  for solid in [shown.body, shown.beam] {
    [near_left, far_left, far_right, near_right] = solid.outline else panic("it has four corners")
    east = far_left.east + far_right.east - near_left.east - near_right.east
    north = far_left.north + far_right.north - near_left.north - near_right.north
    aim = east.atan2(north).to_degrees().round().to_int_clamped(-180, 180)
    expect aim.floor_mod(360) == antenna.bearing
  }
}
