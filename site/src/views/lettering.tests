type Plain = u8 where 33 <= it <= 126

test "any name of 15 plain letters is whole" (letters: [Plain; 15]) {
  name = letters.map(letter => "{Char(letter)}").join("")
  expect lettering(name).text == name
}

test "a name is condensed before it's shortened" {
  expect lettering("Link") == Lettering { text: "Link", width: 28.84 }
  expect lettering("W".repeat(15)) == Lettering { text: "W".repeat(15), width: name_room }
  expect lettering("W".repeat(16)) == Lettering { text: "W".repeat(14) + "…", width: name_room }
}

test "accents and extra spaces take no room" {
  expect lettering("Ọ̀yọ́   2").width == lettering("Oyo 2").width
}

test "whatever the name, it's within its room, and whole or marked" (name: Text) {
  Lettering { text, width } = lettering(name)
  expect width <= name_room and (text.ends_with("…") or text.words().list() == name.words().list())
}
