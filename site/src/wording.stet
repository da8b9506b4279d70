// How figures are written on the page.
import ./rules/antenna { Body, Mount }
import ./rules/plan { Refusal }
import ./rules/units { Metres }

// With one decimal, unless it needs two.
pub fn decimal(length: Metres) -> Text {
  text = "{length}"
  text.strip_suffix("0") else text
}

pub fn metres(length: Metres) -> Text { "{decimal(length)} m" }

pub fn degrees(bearing: Int) -> Text { "{bearing.zero_pad(3)}°" }

pub fn place(mount: Mount) -> Text { "leg {mount.leg.letter} at {metres(mount.height)}" }

pub fn kind(body: Body) -> Text {
  match body {
    :dish(diameter) => "{metres(diameter)} dish"
    :panel(_, length) => "{metres(length)} panel"
  }
}

expect [metres(40.0), metres(0.5), metres(38.25)] == ["40.0 m", "0.5 m", "38.25 m"]

// A load in newton metres. It's rounded up, so that an overload never looks as if it fits.
pub fn load(newton_metres: Int) -> Text {
  tenths = newton_metres.ceil_div(100)
  "{(tenths / 10).with_commas()}.{tenths % 10}"
}

pub fn kilonewton_metres(newton_metres: Int) -> Text { "{load(newton_metres)} kN·m" }

expect [load(0), load(1), load(23_300), load(1_080_001)] == ["0.0", "0.1", "23.3", "1,080.1"]

// This is rounded up too, so it's over 100% just when the load is over the limit.
pub fn percent(newton_metres: Int, limit: Int) -> Text {
  "{(newton_metres * 100).ceil_div(limit)}%"
}

expect [percent(1000, 1000), percent(1001, 1000), percent(0, 1000)] == ["100%", "101%", "0%"]

pub fn refusal(reason: Refusal) -> Text {
  match reason {
    :off_the_tower => "The bracket has to be wholly on one of the tower's legs."
    :bracket_taken(name) => "The bracket of {name} already has that length of the leg."
    :would_strand(name) => "That tower has no place for {name}. Move or delete it first."
    :not_a_newcomer => "Only a newcomer can be moved."
    :unknown_antenna => "That antenna is no longer in the plan."
    :not_placed => "Put it on the tower first."
    :between_steps => "It's between two 0.1 m steps. Choose a step, and then mark it."
  }
}
