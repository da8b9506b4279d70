// How hard the wind pushes on one antenna. The formulas follow the shape of TIA-222's, with typical
// drag coefficients in place of a maker's tables.
import math { pi }
import ./antenna { Antenna, Body }
import ./units { Bearing, to_float }

// The wind speeds up with height until `gradient_height`, and more steeply over rougher ground.
pub table Terrain | label: Str        | alpha: F64 | gradient_height: F64 | least_factor: F64 {
  town            | "Town or forest"  | 7.0        | 366.0                | 0.7
  open            | "Open country"    | 9.5        | 274.0                | 0.85
  shore           | "Coast or lagoon" | 11.5       | 213.0                | 1.03
}

pub type Speed = Int where 10 <= it <= 90, "Enter a whole speed from 10 to 90 m/s."

// The speed is that of a gust 10 m above open ground, in metres a second.
pub data Wind { speed: Speed, terrain: Terrain }

// This is twenty times what the largest antenna can add, and ten times the largest allowance.
const max_leverage = 1_000_000_000

// A moment about the tower's base, in newton metres.
pub type Leverage = Int where 0 <= it <= max_leverage

const half_air_density = 0.613
const panel_depth = 0.15

// In pascals.
pub fn Wind.pressure_at(self, height: F64) -> F64 {
  factor = 2.01 * (height / @terrain.gradient_height).pow(2.0 / @terrain.alpha)
  half_air_density * max(factor, @terrain.least_factor) * F64(@speed * @speed)
}

// From the back of an antenna to its face, in metres. A dish is taken to have a shroud.
pub fn depth_of(body: Body) -> F64 {
  match body {
    :dish(diameter) => to_float(diameter) / 2.0
    :panel(_, _) => panel_depth
  }
}

// The area that the wind meets from each side, times its drag coefficient, in square metres.
data DragAreas { front: F64, side: F64, back: F64 }

fn drag_areas(body: Body) -> DragAreas {
  outline = to_float(body.width()) * to_float(body.length())
  profile = depth_of(body) * to_float(body.length())
  match body {
    :dish(_) => {
      disc = outline * pi / 4.0
      DragAreas { front: 1.3 * disc, side: profile, back: disc }
    }
    :panel(_, _) => DragAreas { front: 1.4 * outline, side: 1.4 * profile, back: 1.4 * outline }
  }
}

fn drag_area(antenna: Antenna, wind_from: Bearing) -> F64 {
  areas = drag_areas(antenna.body)
  facing = F64(wind_from - antenna.bearing).to_radians().cos()
  head_on = if facing > 0.0 { areas.front } else { areas.back }
  head_on * facing * facing + areas.side * (1.0 - facing * facing)
}

// The force on an antenna times its height, rounded up so that sums are exact and never too low.
pub fn Wind.moment_on(self, antenna: Antenna, wind_from: Bearing) -> Leverage {
  mount = antenna.mount else return 0
  height = to_float(mount.height)
  moment = @pressure_at(height) * drag_area(antenna, wind_from) * height
  moment.ceil().to_int_clamped(0, max_leverage)
}
