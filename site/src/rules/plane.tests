fn square(left: F64, top: F64, side: F64) -> List<Point> {
  [
    point(left, top),
    point(left + side, top),
    point(left + side, top + side),
    point(left, top + side),
  ]
}

test "squares overlap when they cross, or when one holds the other" {
  expect overlap(square(0.0, 0.0, 2.0), square(1.0, 1.0, 2.0))
  expect overlap(square(0.0, 0.0, 9.0), square(4.0, 4.0, 1.0))
  expect not overlap(square(0.0, 0.0, 2.0), square(3.0, 0.0, 2.0))
}

test "a slanting edge divides two shapes whose boxes overlap" {
  triangle = [point(0.0, 0.0), point(4.0, 0.0), point(0.0, 4.0)]
  expect not overlap(triangle, square(3.0, 3.0, 2.0))
  expect not overlap(square(3.0, 3.0, 2.0), triangle)
}

test "the nearest point of a segment stops at its ends" {
  (start, end) = (point(0.0, 0.0), point(4.0, 0.0))
  expect nearest_on_segment(point(1.0, 3.0), start, end) == point(1.0, 0.0)
  expect nearest_on_segment(point(9.0, 3.0), start, end) == end
}

test "segments cross only where both of them are" {
  (start, end) = (point(0.0, 0.0), point(4.0, 0.0))
  expect crossing(start, end, point(1.0, -1.0), point(1.0, 1.0)) == (0.25, 0.5)
  expect crossing(start, end, point(5.0, -1.0), point(5.0, 1.0)) is none
  expect crossing(start, end, point(1.0, 1.0), point(1.0, 2.0)) is none
  expect crossing(start, end, point(0.0, 1.0), point(4.0, 1.0)) is none
}
