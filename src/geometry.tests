import ./samples { rect }

test "rectangles overlap only if they share some floor" {
  expect rect(0, 0, 10, 10).overlaps(rect(9, 9, 20, 20))
  expect rect(0, 0, 10, 10).overlaps(rect(4, -5, 6, 15))
  expect not rect(0, 0, 10, 10).overlaps(rect(10, 0, 20, 10))
  expect not rect(0, 0, 10, 10).overlaps(rect(5, 0, 5, 10))
}

test "a frame turns and mirrors a rectangle about its origin" {
  origin = Point { x: 100, y: 200 }
  expect Frame { origin, facing: :up }.rect(1, 2, 10, 20) == rect(101, 202, 111, 222)
  expect Frame { origin, facing: :right }.rect(1, 2, 10, 20) == rect(102, 189, 122, 199)
  expect Frame { origin, facing: :down }.rect(1, 2, 10, 20) == rect(89, 178, 99, 198)
  expect Frame { origin, facing: :left }.rect(1, 2, 10, 20) == rect(78, 201, 98, 211)
  expect Frame { origin, facing: :up, is_mirrored: true }.rect(1, 2, 10, 20)
    == rect(89, 202, 99, 222)
}
