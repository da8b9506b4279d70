fn at(x: F64) -> Spot { Spot { x, y: 0.0 } }

test "a target is taken once, so it isn't left over for the next press" {
  var hand = Hand<Int>.new()
  hand.touch(:antenna(7))
  expect hand.take_target() == :antenna(7)
  expect hand.take_target() is none
}

test "a gesture waits until it's more than a click, and then takes every move" {
  var hand = Hand<Int>.new()
  expect not hand.slide(1, at(50.0))
  hand.press(1, at(0.0), 0)
  expect not hand.slide(1, at(2.9))
  expect hand.slide(1, at(3.0))
  expect hand.slide(1, at(1.0))
  expect hand.gesture?.stroke.end == at(1.0)
}

test "only its own pointer moves a gesture or ends it" {
  var hand = Hand<Int>.new()
  hand.press(1, at(0.0), 0)
  expect not hand.slide(2, at(50.0))
  expect not hand.let_go(2)
  expect hand.let_go(1)
  expect hand.gesture is none
}
