// Fits a name to the room that it has at the side of the drawing. Fonts differ from one device to
// the next, so the width that's worked out here is the one that the browser is told to draw it at.
import unicode

// The most that a name takes, in the drawing's units.
pub const name_room = 152.0

// A wider name is condensed into that room, if it's no wider than this, which any 15 plain letters
// fit. Beyond that it's shortened.
const widest_name = 200.0

const most_letters = 17
const font_size = 14.0

pub data Lettering { text: Text, width: F64 }

pub fn lettering(name: Str) -> Lettering {
  // The browser draws a run of spaces as one.
  whole = name.words().list().join(" ")
  var letters = most_letters
  var text = unicode.truncate(whole, letters)
  while natural_width(text) > widest_name {
    letters -= 1
    text = unicode.truncate(whole, letters)
  }

  Lettering { width: min(natural_width(text), name_room), text }
}

fn natural_width(text: Str) -> F64 {
  var hundredths = 0
  for c in unicode.nfd(text).chars { hundredths += width_of(c) }
  F64(hundredths) * font_size / 100.0
}

// In hundredths of the font's size, for a bold sans serif such as Arial.
fn width_of(c: Char) -> Int {
  match c {
    ' ' | 'i' | 'j' | 'l' | 'I' | '.' | ',' | '/' | '\'' => 28
    'f' | 't' | '-' | '(' | ')' | ':' => 33
    'r' => 39
    '0'..='9' | 'a' | 'c' | 'e' | 'k' | 's' | 'v' | 'x' | 'y' | 'z' | 'J' => 56
    'E' | 'P' | 'S' | 'V' | 'X' | 'Y' => 67
    'A'..='D' | 'H' | 'K' | 'N' | 'R' | 'U' | '&' => 72
    'G' | 'O' | 'Q' | 'w' => 78
    'M' => 83
    'm' | '%' => 89
    'W' | '@' => 94
    '…' => 100
    // An accent takes no room, and a Chinese character or an emoji is about square.
    else => [0, 61, 100][unicode.char_width(c)]
  }
}
