import ./fixtures { judge_of, leaving_dish, new_dish, on, plan_of, tapered_site }
import ./site { Site }
import ./units { Metres }
import ./wind { Wind }

const three_old = [
  leaving_dish("Low", 0.6, on(:a, 10.0)),
  leaving_dish("Middle", 0.9, on(:a, 20.0)),
  leaving_dish("High", 0.6, on(:a, 40.0)),
]

test "the least allowance counts the equipment that awaits removal, and is rounded up" {
  judge =
    judge_of(three_old + [new_dish("Link", 1.2, lowest: 30.0, highest: 35.0)], allowance: 50.0)
  expect Openings.of(judge).least_allowance() == 96.4
}

test "no allowance helps where something is in the way" {
  in_the_way = leaving_dish("Old", 0.6, on(:a, 30.0))
  judge = judge_of([in_the_way, new_dish("Link", 1.2, lowest: 30.0, highest: 30.0)], allowance: 1.0)
  expect Openings.of(judge).least_allowance() is none
}

test "an allowance that the site's form wouldn't take isn't offered" {
  // In this wind these add about 7,000 kN·m each.
  count = each(14, 15)
  huge = List.filled_by(count, n => leaving_dish("Huge", 5.0, on(:a, Metres.units(4400 - n * 100))))
  site = Site { ..tapered_site(), wind: Wind { speed: 90, terrain: :shore } }
  plan = plan_of([new_dish("Link", 0.6, highest: 10.0)] + huge, site: site)
  least =
    Judge.of(plan, 1).map(judge => Openings.of(judge).least_allowance()) else panic("it's there")
  expect (least is not none) == (count == 14)
}
