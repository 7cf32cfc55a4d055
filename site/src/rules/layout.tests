fn is_on_base(at: Point, sides: Sides, sheet: Level) -> Bool {
  for side in 0..sides {
    edge = crease(sides, Place { sheet, side })
    if at.dot(edge.outward) > edge.distance + 0.001 { return false }
  }

  true
}

test "a shut petal stays on its base, so it can't lie across another's crease" (
  sides: Sides,
  sheet: Level,
  shape: Shape,
) {
  outline = crease(sides, Place { sheet, side: 1 }).shut_outline(shape)
  expect outline.all(it => is_on_base(it, sides, sheet))
}

test "neighbors can be cut from one sheet" (sides: Sides, left: Shape, right: Shape) {
  first = crease(sides, Place { sheet: 0, side: 0 }).open_outline(left)
  second = crease(sides, Place { sheet: 0, side: 1 }).open_outline(right)
  expect not plane.overlap(first, second)
}

test "each base fits inside the one before" (sides: Sides) {
  expect base_outline(sides, 1).all(it => is_on_base(it, sides, 0))
  expect base_outline(sides, 2).all(it => is_on_base(it, sides, 1))
}

test "the first petal points up, and folds down past the middle" {
  top = crease(6, Place { sheet: 0, side: 0 })
  expect top.open_outline(:lotus).any(it => (it - point(0.0, -272.0)).length() < 0.001)
  expect top.shut_outline(:lotus).any(it => (it - point(0.0, 72.0)).length() < 0.001)
}
