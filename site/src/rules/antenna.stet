// An antenna, and the length of leg that its bracket takes.
import ./step { Step }
import ./tower { Height, Leg, Tower }
import ./units { Bearing, Metres }

pub type Name = Text
  where not it.is_blank() and it.char_count() <= 60, "Enter a name of up to 60 letters."

pub type Span = Metres where 0.1 <= it <= 5.0, "Enter a size from 0.1 to 5 m."
pub type Arm = Metres where 0.2 <= it <= 3.0, "Enter a length from 0.2 to 3 m."

pub table Status | label: Str {
  installed      | "Installed"
  leaving        | "Awaiting removal"
  newcomer       | "Newcomer"
}

pub type Body = dish(diameter: Span) | panel(width: Span, length: Span)

pub fn Body.width(self) -> Span {
  match self {
    :dish(diameter) => diameter
    :panel(width, _) => width
  }
}

pub fn Body.length(self) -> Span {
  match self {
    :dish(diameter) => diameter
    :panel(_, length) => length
  }
}

// The height is that of the middle of both the bracket and the antenna. A mount has no direction,
// so there's no way for a new one to turn an antenna.
pub data Mount { leg: Leg, height: Height }

pub data Antenna {
  name: Name,
  operator: Name,
  status: Status,
  body: Body,
  bearing: Bearing,
  // How much of the leg the bracket takes.
  bracket: Span,
  // How far the bracket holds the antenna out from the leg.
  arm: Arm,
  // The heights at which a newcomer's link can see its far end.
  lowest: Height = 0.0,
  highest: Height = 150.0,
  // Only a newcomer can be off the tower, so equipment awaiting removal always has its place.
  mount: Mount?,
  // The mount that the tower's owner has agreed for a newcomer. It may not work any more, or even
  // be on the tower.
  agreed: Step? = none,
} where lowest <= highest and (status == :newcomer or (mount is not none and agreed is none))

pub fn Antenna.at(self, mount: Mount) -> Antenna { Antenna { ..self, mount } }

// The length of one leg that a bracket takes. Its ends are in millimetres, since half of a bracket
// may not be a whole number of centimetres.
pub data Grip { leg: Leg, bottom: Int, top: Int }

pub fn Antenna.grip_at(self, mount: Mount) -> Grip {
  claim result.leg == mount.leg
  claim result.top - result.bottom == @bracket.units * 10
  claim result.top + result.bottom == mount.height.units * 20

  middle = mount.height.units * 10
  half = @bracket.units * 5
  Grip { leg: mount.leg, bottom: middle - half, top: middle + half }
}

pub fn Grip.is_on(self, tower: Tower) -> Bool {
  tower.has(@leg) and @bottom >= 0 and @top <= tower.height.units * 10
}

// Two brackets may meet end to end.
pub fn Grip.overlaps(self, other: Grip) -> Bool {
  @leg == other.leg and @bottom < other.top and other.bottom < @top
}

pub fn Antenna.fits(self, tower: Tower) -> Bool {
  mount = @mount else return true
  @grip_at(mount).is_on(tower)
}

pub fn Antenna.shares_leg_with(self, other: Antenna) -> Bool {
  (some(mine), some(theirs)) = (@mount, other.mount) else return false
  @grip_at(mine).overlaps(other.grip_at(theirs))
}
