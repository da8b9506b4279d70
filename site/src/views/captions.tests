import ../rules/fixtures { dish, on, plan_of, square_tower, test_site }
import ../rules/site { Site }
import ../rules/tower { Leg, Tower }
import ../rules/units { Metres }
import ./scene { Scene }

test "the names of a crowd of antennas stay in the drawing, in order and apart" {
  crowd =
    List.filled_by(each(1, 12, 39), n => dish("Dish {n}").at(on(:b, Metres.units(100 + n * 100))))
  laid_out = captions(Camera.whole(square_tower), Scene.of(plan_of(crowd), none).pieces)
  expect laid_out.size == min(crowd.size, 24)
  expect laid_out.all(caption => 15.0 <= caption.y <= 705.0)
  for index in 1..laid_out.size {
    expect laid_out[index].y - laid_out[index - 1].y > caption_height - 0.001
    expect laid_out[index].piece.height() < laid_out[index - 1].piece.height()
  }
}

test "names keep above the end of the left column, and go on the right sooner than be lost" {
  size = each(1, 20, 21, 24, 39)
  crowd = List.filled_by(size, n => dish("Dish {n}").at(on(:b, Metres.units(100 + n * 100))))
  pieces = Scene.of(plan_of(crowd), none).pieces
  laid_out = captions(Camera.whole(square_tower), pieces, left_end: 600.0)
  expect laid_out.size == min(size, 24)
  expect laid_out.count(caption => caption.is_left) == min(size, 20)
  expect laid_out.all(caption => not caption.is_left or caption.y <= 585.0)
}

test "on a wide tower, keeping off the antennas loses no name, and leaves them in order and apart" {
  tower = Tower { ..square_tower, base_width: 6.0, top_width: 6.0 }
  (size, leg) = (each(1, 5, 12, 20), each(Leg.b, :d))
  crowd = List.filled_by(size, n => dish("Dish {n}").at(on(leg, Metres.units(1000 + n * 100))))
  pieces = Scene.of(plan_of(crowd, site: Site { ..test_site, tower }), 1).pieces
  camera = Camera(tower, :a, 20.5, 22.0)
  laid_out = captions(camera, pieces)
  expect laid_out.size == size and laid_out.all(caption => 15.0 <= caption.y <= 705.0)
  for index in 1..size {
    expect laid_out[index].y - laid_out[index - 1].y > caption_height - 0.001
    expect laid_out[index].piece.height() < laid_out[index - 1].piece.height()
  }

  // The selected dish is at the foot of the view, so the names have to go up to miss it.
  expect laid_out.all(caption => caption.y + 15.0 < camera.y(10.5))
}
