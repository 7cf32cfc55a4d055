import ./layout { Level, Place, Sides }

fn set_down() -> Floater { Floater(0, Design(), point(0.0, 0.0), 0.0) }

fn run(edit flower: Floater, ms: Int) {
  for _ in 0..ms / 20 { flower.advance(20) }
}

fn wet_sides(flower: Floater, sheet: Level) -> List<Int> {
  sides = List.filled_by(flower.design.folding.sides, side => side)
  sides.filter(side => flower.bloom.wetness.has_reached(Place { sheet, side }))
}

test "a flower is folded shut before it's set down, and is dry until it lands" {
  var flower = set_down()
  expect flower.bloom.petals.size == 12
  flower.dunk()
  run(edit flower, 500)
  expect not flower.has_landed and flower.bloom.wetness.blots.is_empty()
  run(edit flower, 30_000)
  expect flower.bloom.is_open() and flower.bloom.sogginess == 0 and flower.height.abs() < 0.1
}

test "it takes more room once it's open" {
  var flower = set_down()
  expect flower.radius() == 115.0
  run(edit flower, 30_000)
  expect 240.0 < flower.radius() < 272.0
}

test "a dunk takes it under and it comes up again, and six of them leave it limp" {
  var flower = set_down()
  run(edit flower, 1000)
  for _ in 0..6 {
    expect not flower.bloom.is_limp()
    flower.dunk()
    run(edit flower, 500)
    expect flower.submersion() > 0.7
    run(edit flower, 3000)
    expect flower.submersion() == 0.0
  }

  expect flower.bloom.is_limp()
}

test "a splash wets the creases that face it, however the flower has turned" {
  var flower = set_down()

  // After a quarter turn clockwise, side 0 faces right.
  flower.spin = 1.5708
  flower.sprinkle(point(300.0, 0.0), 0.2)
  expect wet_sides(flower, 0) == [0]
}

test "its drops run in between the sheets, and wet the facing crease of each at once" (
  sides: Sides,
  sheet: Level,
  nth: u8,
  turned: i8,
) {
  var design = Design()
  design.resize(sides, 3)
  var flower = Floater { ..Floater(0, design, point(40.0, -70.0), 0.0), spin: F64(turned) / 10.0 }
  side = Int(nth) % sides
  facing = layout.crease(sides, Place { sheet, side }).outward.rotate(heading(flower.spin))
  flower.sprinkle(flower.position + facing * 300.0, 0.1)
  expect wet_sides(flower, sheet) == [side]
}

test "the side that's set down first is the first to get wet" {
  (degrees, side) = each((-90.0, 0), (30.0, 2), (150.0, 4))
  var flower = Floater(0, Design(), point(0.0, 0.0), F64.to_radians(degrees))
  run(edit flower, 800)
  expect wet_sides(flower, 0) == [side] and wet_sides(flower, 1).is_empty()
}

test "a dunk soaks the inner sheet sooner than floating does" {
  var flower = set_down()
  run(edit flower, 600)
  var ducked = copy flower
  for _ in 0..9 {
    ducked.dunk()
    run(edit ducked, 300)
    run(edit flower, 300)
  }

  // On the inner sheet, the blots now have radii of 160 and 55, and the farthest crease is at 155.
  expect wet_sides(ducked, 1).size == 6 and wet_sides(flower, 1) == [0, 1, 2]
}

test "no petal can be flicked before the flower lands, even if it's splashed on the way down" {
  var flower = set_down()
  for _ in 0..8 { flower.sprinkle(point(300.0, 0.0), 1.0) }
  while not flower.has_landed {
    for at in 0..12 { expect flower.bloom.hindrance(at) is not none }
    flower.advance(20)
  }
}
