import ./fixtures { judge_of, link, old_link, tapered_site, plan_of }
import ./site { Site }
import ./units { Metres }
import ./wind { Wind }

const three_old = [
  old_link("Low", 0.6, :a, 10.0),
  old_link("Middle", 0.9, :a, 20.0),
  old_link("High", 0.6, :a, 40.0),
]

test "the least allowance counts the equipment that awaits removal, and is rounded up" {
  judge = judge_of(three_old + [link("Link", 1.2, lowest: 30.0, highest: 35.0)], allowance: 50.0)
  expect Openings.of(judge).least_allowance() == 96.4
}

test "no allowance helps where something is in the way" {
  in_the_way = old_link("Old", 0.6, :a, 30.0)
  judge = judge_of([in_the_way, link("Link", 1.2, lowest: 30.0, highest: 30.0)], allowance: 1.0)
  expect Openings.of(judge).least_allowance() is none
}

test "an allowance that the site's form wouldn't take isn't offered" {
  // In this wind these add about 7,000 kN·m each.
  count = each(14, 15)
  huge = List.filled_by(count, n => old_link("Huge", 5.0, :a, Metres.units(4400 - n * 100)))
  site = Site { ..tapered_site(), wind: Wind { speed: 90, terrain: :shore } }
  plan = plan_of([link("Link", 0.6, highest: 10.0)] + huge, site: site)
  least =
    Judge.of(plan, 1).map(judge => Openings.of(judge).least_allowance()) else panic("it's there")
  expect (least is not none) == (count == 14)
}
