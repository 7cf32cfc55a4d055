fn set_down() -> Floater { Floater(0, Design(), point(0.0, 0.0), 0.0) }

fn run(edit flower: Floater, ms: Int) {
  for _ in 0..ms / 20 { flower.advance(20) }
}

test "a flower is folded shut before it's set down, and is dry until it lands" {
  var flower = set_down()
  expect flower.bloom.petals.size == 12
  flower.dunk()
  run(edit flower, 500)
  expect not flower.has_landed and flower.bloom.wetness.blots.is_empty()
  run(edit flower, 30_000)
  expect flower.bloom.is_open() and flower.bloom.sogginess == 0 and flower.height.abs() < 0.1
}

test "it takes more room once it's open" {
  var flower = set_down()
  expect flower.radius() == 115.0
  run(edit flower, 30_000)
  expect 240.0 < flower.radius() < 272.0
}

test "a dunk takes it under and it comes up again, and six of them leave it limp" {
  var flower = set_down()
  run(edit flower, 1000)
  for _ in 0..6 {
    expect not flower.bloom.is_limp()
    flower.dunk()
    run(edit flower, 500)
    expect flower.submersion() > 0.7
    run(edit flower, 3000)
    expect flower.submersion() == 0.0
  }

  expect flower.bloom.is_limp()
}

test "a splash wets the creases that face it, however the flower has turned" {
  var flower = set_down()

  // After a quarter turn clockwise, side 0 faces right.
  flower.spin = 1.5708
  flower.sprinkle(point(300.0, 0.0), 0.2)
  wet = [0, 1, 2, 3, 4, 5].filter(side => flower.bloom.wetness.has_reached(layout.Place {
    sheet: 0,
    side,
  }))

  expect wet == [0]
}
