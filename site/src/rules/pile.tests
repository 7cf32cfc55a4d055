import ./samples { plain_flower }

test "long petals meet in the middle, so each is under all that came after it" {
  pile = Pile(plain_flower(:lotus, [3, 0, 4, 1, 2]))
  expect pile.covers == [[1, 2, 3, 4], [2, 3, 4], [3, 4], [4], []]
}

test "a stub reaches only its neighbors" {
  pile = Pile(plain_flower(:stub, [0, 2, 4, 1, 3, 5]))
  expect pile.covers == [[3, 5], [3, 4], [4, 5], [], [], []]
}

test "every petal of the outer sheet covers the inner one, however short it is" {
  var design = Design()
  design.resize(5, 2)
  design.cut_sheet(0, :stub)
  design.folding.fold_the_rest()
  expect Pile(design).covers[4] == [5, 6, 7, 8, 9]
}
