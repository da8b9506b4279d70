// What's known about a site, apart from its antennas.
import ./antenna { Name }
import ./tower { Leg, Tower }
import ./units { Metres }
import ./wind { Wind }

// The owner's limit on the antennas' total moment about the base, in kilonewton metres.
pub type Allowance = Decimal(1) where 0.1 <= it <= 100_000.0, "Enter from 0.1 to 100,000 kN·m."

pub type GroundRun = Metres where 0.0 <= it <= 200.0, "Enter a length from 0 to 200 m."

pub data Site {
  name: Name,
  tower: Tower,
  wind: Wind,
  allowance: Allowance,
  // The leg that the cables climb, and how far it is from the equipment cabinet.
  ladder: Leg,
  ground_run: GroundRun,
} where tower.has(ladder)

// The allowance in newton metres, as loads are.
pub fn Site.limit(self) -> Int { @allowance.units * 100 }

// The least allowance that covers a load in newton metres, if any does.
pub fn allowance_for(load: Int) -> Allowance? {
  claim every it: Allowance {
    (load <= it.units * 100) == (result is some(least) and least <= it)
  }

  tenths = max(load.ceil_div(100), 1)
  if tenths > 1_000_000 { none } else { Allowance.units(tenths) }
}

expect [23_400, 23_401, 100_000_000, 100_000_001].map(allowance_for)
  == [23.4, 23.5, 100_000.0, none]
