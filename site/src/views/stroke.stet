// The way that a pointer has gone, and the leg that a drag along it is meant for in the side view.
import ../rules/tower { Leg }
import ./camera { Camera }
import ./pointer { Spot }

// A hand that means to go straight up or down strays this far to a side, in the drawing's units.
const wobble = 10.0

// The width of a leg's green stripe. A pointer that's within it is on the leg.
pub const stripe_width = 14.0

// `widest` and `tallest` are the furthest that it has been from its start, sideways and up or down.
pub type Stroke { pub readonly start: Spot, pub readonly end: Spot, widest: F64, tallest: F64 }

pub fn Stroke.new(start: Spot) -> Stroke { Stroke { start, end: start, widest: 0.0, tallest: 0.0 } }

pub fn Stroke.to(self, end: Spot) -> Stroke {
  Stroke {
    start: @start,
    end,
    widest: max(@widest, (end.x - @start.x).abs()),
    tallest: max(@tallest, (end.y - @start.y).abs()),
  }
}

// The leg that's drawn nearest the pointer, unless this has gone straight up or down from a
// newcomer that was on the leg `own`.
pub fn Stroke.leg(self, camera: Camera, own: Leg?) -> Leg {
  (tower, height) = (camera.tower, camera.height_at(@end.y))
  drawn = tower.legs().map(leg => (leg, camera.x(tower.leg_at(leg, height))))
  (nearest, x) =
    drawn.min_by(it => (it.1 - @end.x).abs().ordered_bits()) else panic("a tower has legs")

  // An arm can hold a dish within a wobble of the next leg, and legs can be that close together. So
  // a short move onto a leg counts too, if it's mostly sideways or over halfway to the next leg.
  aside = (@end.x - @start.x).abs()
  is_on_a_leg = (x - @end.x).abs() <= stripe_width / 2.0
  is_over_halfway = drawn.any(it => it.0 != nearest and (it.1 - x).abs() < 2.0 * aside)
  is_across = @widest > wobble or (is_on_a_leg and (aside > @tallest or is_over_halfway))
  if is_across { nearest } else { own else nearest }
}
