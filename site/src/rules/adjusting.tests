import ./fixtures { installed_dish, judge_of, leaving_dish, new_dish, on }
import ./site { Allowance }

const old_one = leaving_dish("Old", 0.6, on(:a, 30.0))
const at_thirty = new_dish("Link", 1.2, lowest: 30.0, highest: 30.0)

test "a longer arm or a greater height gets round old equipment, wherever the newcomer is now" {
  mount: Mount? = each(none, on(:c, 30.0))
  judge = judge_of([old_one, Antenna { ..at_thirty, mount }])
  expect other_arm(judge) == Adjustment { arm: 1.0, highest: 30.0, mount: on(:b, 30.0) }
  expect greater_height(judge) == Adjustment { arm: 0.5, highest: 31.1, mount: on(:a, 31.1) }
}

test "neither names a mount that's over the allowance" {
  // The arm's mount makes the load 68.3 kN·m, and the height's 70.7.
  (allowance, expected): (Allowance, (Bool, Bool)) =
    each((70.7, (true, true)), (70.6, (true, false)), (68.3, (true, false)), (68.2, (false, false)))
  judge = judge_of([old_one, at_thirty], allowance: allowance)
  expect (other_arm(judge) is not none, greater_height(judge) is not none) == expected
}

test "the nearest arm is chosen, and the shorter of two that are as near" {
  // On leg A, the beam meets Over's dish with any arm from 0.75 to 2.55 m.
  over = Antenna { ..leaving_dish("Over", 0.8, on(:a, 30.8), bearing: 90), bracket: 0.2, arm: 1.65 }
  east = leaving_dish("East", 0.6, on(:b, 30.0), bearing: 120)
  (own, nearest): (Arm, Arm) = each((1.65, 0.7), (1.66, 2.6))
  newcomer = Antenna { ..at_thirty, body: :dish(0.6), bearing: 90, bracket: 0.2, arm: own }
  expect other_arm(judge_of([over, east, newcomer]))?.arm == nearest
}

test "a nearer arm is passed over if it would be in its own beam" {
  // A 2.9 m arm on leg B would get the beam past the others.
  west = Antenna { ..installed_dish("West", 0.6, on(:a, 30.0), bearing: 270), arm: 1.5 }
  over = Antenna { ..installed_dish("Over", 1.2, on(:c, 31.0), bearing: 210), arm: 1.5 }
  own: Arm = each(2.0, 2.01, 1.15)
  newcomer = Antenna { ..at_thirty, body: :dish(0.6), bearing: 330, arm: own }
  expect other_arm(judge_of([west, over, newcomer]))?.arm == 1.1
}

test "a greater height is a whole step, even from a range that has none in it" {
  between = new_dish("Link", 1.2, lowest: 30.01, highest: 30.09)
  expect other_arm(judge_of([between])) is none
  expect greater_height(judge_of([between]))?.highest == 30.1
}

test "a greater height stops where the bracket would leave the tower, and is never a lower one" {
  top = leaving_dish("Top", 0.6, on(:a, each(43.4, 43.5)))
  newcomer = new_dish("Link", 1.2, lowest: 43.4, highest: 43.5)
  expect greater_height(judge_of([top, newcomer]))?.highest
    == if top.mount == on(:a, 43.4) { some(44.5) } else { none }
  expect greater_height(judge_of([new_dish("Link", 1.2, lowest: 44.6)])) is none
}
