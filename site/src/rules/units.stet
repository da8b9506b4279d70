// Lengths are exact to the centimetre, so whether two brackets meet never depends on rounding.
pub type Metres = Decimal(2)

// A compass direction, in degrees clockwise from north.
pub type Bearing = Int where 0 <= it <= 359, "Enter a bearing from 0 to 359."

pub fn to_float(length: Metres) -> F64 { F64(length.units) / 100.0 }
