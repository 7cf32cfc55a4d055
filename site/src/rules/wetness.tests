import ./plane { point }
import ./shapes { Shape }

fn wet_sides(wetness: Wetness, sheet: Level) -> List<Int> {
  [0, 1, 2, 3, 4, 5].filter(side => wetness.has_reached(Place { sheet, side }))
}

// From here the top crease is 40 away, its neighbors 70, the next two 130 and the bottom one 160.
const near_the_top = point(0.0, -60.0)

test "water reaches the nearest creases first" {
  var wetness = Wetness(6)
  wetness.touch(near_the_top, 0)
  for (radius, wet) in [
    (39, 0), (41, 1), (69, 1), (71, 3), (129, 3), (131, 5), (159, 5), (161, 6),
  ] {
    wetness.creep(radius * radius - wetness.blots[0].spread)
    expect wet_sides(wetness, 0) == [0, 1, 5, 2, 4, 3][..wet].sorted()
  }
}

test "water has to soak through one sheet to reach the next" {
  var wetness = Wetness(6)
  wetness.touch(point(0.0, 0.0), 0)
  wetness.creep(sheet_thickness + 79 * 79)
  expect wet_sides(wetness, 0).size == 6 and wet_sides(wetness, 1).is_empty()
  wetness.creep(81 * 81 - 79 * 79)
  expect wet_sides(wetness, 1).size == 6 and wet_sides(wetness, 2).is_empty()
}

test "a drop starts a blot only on dry paper" {
  var wetness = Wetness(6)
  wetness.touch(near_the_top, 0)
  wetness.touch(near_the_top, 0)
  wetness.creep(50 * 50)
  wetness.touch(point(0.0, -20.0), 0)
  expect wetness.blots.size == 1
  wetness.touch(point(0.0, 90.0), 0)
  wetness.creep(11 * 11)
  expect wet_sides(wetness, 0) == [0, 3]
}

test "the widest blot covers every tip" (sides: Sides, shape: Shape, from: Level, sheet: Level) {
  // No blot starts farther from the middle than its sheet's creases are.
  off_center = layout.base_radius(from)
  radius = F64(
    Blot { center: point(0.0, 0.0), sheet: from, spread: widest_spread }.spread_on(sheet)
  ).sqrt()
  outline = layout.crease(sides, Place { sheet, side: 0 }).open_outline(shape)
  expect outline.all(it => it.length() + off_center < radius)
}
