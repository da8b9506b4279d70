import ./fixtures { dish, on, plan_of }
import ./step { level_near }

fn crowded() -> Plan { plan_of([dish("Old").at(on(:a, 20.0)), dish("New")]) }

test "a bracket settles on the nearer side of one that's in its way" {
  found = [150, 195, 200, 201].map(level => nearest_free(crowded(), 2, mount_at(:a, level)))
  expect found == [on(:a, 15.0), on(:a, 19.0), on(:a, 19.0), on(:a, 21.0)]
}

test "a bracket stays on the leg at both ends" {
  expect nearest_free(crowded(), 2, mount_at(:b, level_near(-7.0))) == on(:b, 0.5)
  expect nearest_free(crowded(), 2, mount_at(:b, level_near(999.0))) == on(:b, 39.5)
}

test "a step hops over a bracket, and stops at the end of the leg" {
  expect next_free(crowded(), 2, on(:a, 19.0), 1) == on(:a, 21.0)
  expect next_free(crowded(), 2, on(:a, 21.0), -1) == on(:a, 19.0)
  expect next_free(crowded(), 2, on(:a, 21.0), 10) == on(:a, 22.0)
  expect next_free(crowded(), 2, on(:a, 39.5), 1) is none
}

test "a step from a typed height starts at the nearest tenth of a metre" {
  expect next_free(crowded(), 2, on(:b, 10.04), 1) == on(:b, 10.1)
  expect next_free(crowded(), 2, on(:b, 10.06), -1) == on(:b, 10.0)
}

test "a full leg has no mount" {
  wall =
    List.filled_by(8, n => Antenna { ..dish("Wall"), bracket: 5.0 }.at(mount_at(:a, 25 + n * 50)))
  expect nearest_free(plan_of(wall + [dish("New")]), 9, on(:a, 20.0)) is none
}
