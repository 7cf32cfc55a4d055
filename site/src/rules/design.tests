import random

test "a sheet's petals can be folded in any order" (sides: Sides, seed: u8) {
  var folding = Folding(sides, 1), rng = random.new(seed)
  var places = folding.places()
  rng.shuffle(edit places)
  for place in places {
    expect not folding.is_shut()
    expect folding.fold(place)
    expect not folding.fold(place)
  }

  expect folding.is_shut() and folding.order == places
}

test "the outer sheet waits until the inner one is shut" {
  var folding = Folding(5, 2)
  for side in 0..5 {
    expect not folding.fold(Place { sheet: 0, side: 2 })
    expect folding.fold(Place { sheet: 1, side })
  }

  expect folding.fold(Place { sheet: 0, side: 2 })
}

test "folding the rest keeps the folds that were made" (sides: Sides, sheets: SheetCount) {
  var folding = Folding(sides, sheets)
  first = Place { sheet: sheets - 1, side: 3 }
  folding.fold(first)
  folding.fold_the_rest()
  expect folding.order.size == sides * sheets and folding.order[0] == first
}

test "one petal can be cut to a shape of its own" {
  var design = Design()
  design.cut_sheet(0, :stub)
  expect design.common_shape(0) == Shape.stub
  design.cut_to_next_shape(Place { sheet: 0, side: 2 })
  expect design.sheets[0].shapes[..4] == [:stub, :stub, :lotus, :stub]
  expect design.common_shape(0) is none and design.common_shape(1) == Shape.lotus
}

test "the folds are lost only when the petals change in number" {
  var design = Design()
  design.folding.fold_the_rest()
  design.resize(6, 2)
  expect design.folding.is_shut()
  design.resize(7, 2)
  expect design.folding.order.is_empty()
}

test "a flower has a message only if that's its secret, and isn't blank" {
  written = Design { ..Design(), secret: :message, message: " Boo" }
  expect written.has_message()
  expect not Design { ..written, message: each("", "   ") }.has_message()
  expect not Design { ..written, secret: :moon }.has_message()
}
