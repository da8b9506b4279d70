// How figures are written on the page.
import ./rules/antenna { Body, Mount }
import ./rules/units { Metres }

// With one decimal, unless it needs two.
pub fn decimal(length: Metres) -> Text {
  text = "{length}"
  text.strip_suffix("0") else text
}

pub fn metres(length: Metres) -> Text { "{decimal(length)} m" }

pub fn degrees(bearing: Int) -> Text { "{bearing.zero_pad(3)}°" }

pub fn place(mount: Mount) -> Text { "leg {mount.leg.letter} at {metres(mount.height)}" }

pub fn kind(body: Body) -> Text {
  match body {
    :dish(diameter) => "{metres(diameter)} dish"
    :panel(_, length) => "{metres(length)} panel"
  }
}

expect [metres(40.0), metres(0.5), metres(38.25)] == ["40.0 m", "0.5 m", "38.25 m"]

pub fn shortened(text: Str, most: Int) -> Text {
  if text.size <= most { text } else { "{text.first_bytes(most - 1).trim()}…" }
}
