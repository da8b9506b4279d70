// What's typed into the antenna form, and how that becomes an antenna.
import calls
import unicode
import ../rules/antenna { Antenna, Arm, Body, Mount, Name, Span, Status }
import ../rules/tower { Height, Leg }
import ../rules/units { Bearing }

// An end of a range of heights has one of these until it's typed, so it rules out no height.
const no_lowest: Height = 0.0
const no_highest: Height = 150.0

claim every height: Height { no_lowest <= height <= no_highest }

pub type Kind = dish | panel

// An optional field is one that the form leaves out for some kinds or statuses.
pub data Entry {
  name: Name,
  operator: Name,
  status: Status,
  kind: Kind,
  width: Span,
  length: Span?,
  bearing: Bearing,
  bracket: Span,
  arm: Arm,
  leg: Leg?,
  height: Height?,
  lowest: Height?,
  highest: Height?,
  // Whether the form was sent by the button that leaves it open.
  has_more: Bool = false,
}

// A newcomer is placed in the drawings and not in the form, so it keeps the mount that it had.
pub fn Entry.antenna(self, was: Antenna?) -> Antenna {
  // A newcomer's range is the one that was typed. The form shows no other antenna's, so that stays.
  claim if succeeds and @status == :newcomer {
    result.lowest == @lowest and result.highest == (@highest else no_highest)
  }

  claim if succeeds and @status != :newcomer and was is some(before) {
    result.lowest == before.lowest and result.highest == before.highest
  }

  // An agreed mount lasts for just as long as the antenna is a newcomer.
  claim if succeeds {
    result.agreed == if @status == :newcomer { was?.agreed } else { none }
  }

  is_newcomer = @status == :newcomer
  (lowest, highest): (Height, Height) = if is_newcomer {
    @range()
  } else {
    (was?.lowest else no_lowest, was?.highest else no_highest)
  }

  Antenna {
    name: unicode.trim(@name),
    operator: unicode.trim(@operator),
    status: @status,
    body: @body(),
    bearing: @bearing,
    bracket: @bracket,
    arm: @arm,
    lowest,
    highest,
    mount: if is_newcomer { was?.mount } else { @mount() },
    agreed: if is_newcomer { was?.agreed } else { none },
  }
}

fn Entry.range(self) -> (Height, Height) {
  lowest = @lowest else fail calls.invalid("Enter its lowest height.", field: "lowest")
  highest = @highest else no_highest
  if lowest > highest {
    fail calls.invalid("This can't be below the lowest height.", field: "highest")
  }

  (lowest, highest)
}

// These two give the range that the form starts with, and are none for a field that's blank.
pub fn typed_highest(antenna: Antenna) -> Height? {
  if antenna.highest == no_highest { none } else { antenna.highest }
}

// A newcomer's lowest height is required, so it was typed even if it's 0.0. Other equipment only
// has a range if it was once a newcomer.
pub fn typed_lowest(antenna: Antenna) -> Height? {
  has_no_range = antenna.lowest == no_lowest and antenna.highest == no_highest
  if antenna.status != :newcomer and has_no_range { none } else { antenna.lowest }
}

fn Entry.body(self) -> Body {
  if @kind == :dish { return :dish(@width) }
  :panel(@width, @length else fail calls.invalid("Enter the panel's length.", field: "length"))
}

fn Entry.mount(self) -> Mount {
  Mount {
    leg: @leg else fail calls.invalid("Choose its leg.", field: "leg"),
    height: @height else fail calls.invalid("Enter its height.", field: "height"),
  }
}
