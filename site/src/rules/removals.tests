import ./antenna { Antenna, Status }
import ./fixtures { installed_dish, judge_of, leaving_dish, new_dish, on }
import ./site { Allowance }
import ./units { Metres }

fn removals_for(antennas: [Antenna], allowance: Allowance) -> Removals? {
  removals(Openings.of(judge_of(antennas, allowance: allowance)))
}

const large = new_dish("Link", 1.2, lowest: 30.0, highest: 35.0)

test "as the allowance falls, it takes either of two, then both, then all three, and then none do" {
  (allowance, expected): (Allowance, Removals?) =
    each((90.0, :any_of([2, 3])), (70.0, :all_of([2, 3])), (56.0, :all_of([1, 2, 3])), (50.0, none))
  (low, high) = (leaving_dish("Low", 0.6, on(:a, 10.0)), leaving_dish("High", 0.6, on(:a, 40.0)))
  expect removals_for([low, leaving_dish("Middle", 0.9, on(:a, 20.0)), high, large], allowance)
    == expected
}

test "a set of more than three has none to spare" {
  four = List.filled_by(4, n => leaving_dish("Old", 0.6, on(:a, Metres.units(2000 + 200 * n))))
  expect removals_for([leaving_dish("Tiny", 0.3, on(:a, 5.0))] + four + [large], 56.0)
    == :all_of([2, 3, 4, 5])
}

test "installed equipment and other newcomers are never named" {
  status: Status = each(:installed, :newcomer)
  in_the_way = Antenna { ..leaving_dish("Other", 0.6, on(:a, 30.0)), status }
  expect removals_for([in_the_way, Antenna { ..large, highest: 30.0 }], 500.0) is none
}

test "two that would do are found, where letting the lightest stay would leave four" {
  // The pair take the foot of the range. Above them, the load needs all four of the heavier ones.
  pair = [leaving_dish("Below", 0.3, on(:a, 9.5)), leaving_dish("Above", 0.3, on(:a, 10.5))]
  wall = Antenna { ..installed_dish("Wall", 0.3, on(:a, 13.5)), bracket: 5.0 }
  heavy = List.filled_by(4, n => leaving_dish("Heavy", 0.4, on(:a, Metres.units(3000 + 200 * n))))
  newcomer = new_dish("Link", 2.0, lowest: 10.0, highest: 17.0)
  openings = Openings.of(judge_of(pair + [wall] + heavy + [newcomer], allowance: 80.0))
  expect without_spares(openings, [1, 2, 4, 5, 6, 7]) == [4, 5, 6, 7]
  expect removals(openings) == :all_of([1, 2])
}
