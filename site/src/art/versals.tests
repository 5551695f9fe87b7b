import ./geometry { Frame }

test "every letter stays by its frame and fills its height, whether it's square or tall" {
  height = each(100.0, 220.0)
  frame = Frame { left: 0.0, top: 0.0, width: 100.0, height }
  points = pen.outlines(strokes(each(Letter.all)), frame).flat_map(outline => outline)
  expect points.all(point => -3.0 < point.x < 103.0 and -0.04 < point.y / height < 1.04)
  expect points.any(point => point.y < 0.1 * height) and points.any(point => point.y > 0.9 * height)
}

test "no two letters are drawn alike" {
  frame = Frame { left: 0.0, top: 0.0, width: 100.0, height: 100.0 }
  expect Set.of(Letter.all.map(letter => pen.path(strokes(letter), frame))).size == 26
}
