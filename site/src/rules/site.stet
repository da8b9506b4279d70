// What's known about a site, apart from its antennas.
import ./antenna { Name }
import ./tower { Tower }
import ./wind { Wind }

// The owner's limit on the antennas' total moment about the base, in kilonewton metres.
pub type Allowance = Decimal(1) where 0.1 <= it <= 100_000.0, "Enter from 0.1 to 100,000 kN·m."

pub data Site { name: Name, tower: Tower, wind: Wind, allowance: Allowance }

// The allowance in newton metres, as loads are.
pub fn Site.limit(self) -> Int { @allowance.units * 100 }
