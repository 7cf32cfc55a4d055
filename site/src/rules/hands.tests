import ./samples { plain_flower }

test "the hands unfold as far as they must and fold again, moving one petal at a time" {
  var hands = Hands(), moved = List<Int>()
  for order in [[0, 1, 2, 3, 4], [0, 1, 4, 2, 3]] {
    design = plain_flower(:lotus, order)
    for _ in 0..200 {
      before = hands.poses(design)
      hands.follow(design.folding.order, 0.016)
      movers = hands.poses(design).filter(it => not before.has(it))
      expect movers.size <= 1
      if movers is [mover] and moved.last() != mover.place.side { moved.push(mover.place.side) }
    }

    expect hands.has_caught_up(design.folding.order)
  }

  // A petal that turns straight back is listed once.
  expect moved == [0, 1, 2, 3, 4, 3, 2, 4, 2, 3]
}
