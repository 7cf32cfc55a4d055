import ./plane { heading, point }
import ./shapes { Shape }

fn wet_sides(wetness: Wetness, sheet: Level) -> List<Int> {
  [0, 1, 2, 3, 4, 5].filter(side => wetness.has_reached(Place { sheet, side }))
}

// From here the top crease is 40 away, its neighbors 70, the next two 130 and the bottom one 160.
const near_the_top = point(0.0, -60.0)

test "water reaches the nearest creases first" {
  var wetness = Wetness(6)
  wetness.touch(near_the_top, 0)
  for (radius, wet) in [
    (39, 0), (41, 1), (69, 1), (71, 3), (129, 3), (131, 5), (159, 5), (161, 6),
  ] {
    wetness.creep(radius * radius - wetness.blots[0].spread)
    expect wet_sides(wetness, 0) == [0, 1, 5, 2, 4, 3][..wet].sorted()
  }
}

test "water has to soak through one sheet to reach the next" {
  var wetness = Wetness(6)
  wetness.touch(point(0.0, 0.0), 0)
  wetness.creep(sheet_thickness + 79 * 79)
  expect wet_sides(wetness, 0).size == 6 and wet_sides(wetness, 1).is_empty()
  wetness.creep(81 * 81 - 79 * 79)
  expect wet_sides(wetness, 1).size == 6 and wet_sides(wetness, 2).is_empty()
}

test "a drop starts a blot only on dry paper" {
  var wetness = Wetness(6)
  wetness.touch(near_the_top, 0)
  wetness.touch(near_the_top, 0)
  wetness.creep(50 * 50)
  wetness.touch(point(0.0, -20.0), 0)
  expect wetness.blots.size == 1
  wetness.touch(point(0.0, 90.0), 0)
  wetness.creep(11 * 11)
  expect wet_sides(wetness, 0) == [0, 3]
}

test "the widest blot covers every tip" (sides: Sides, shape: Shape, from: Level, sheet: Level) {
  // No blot starts farther from the middle than its sheet's creases are.
  off_center = layout.base_radius(from)
  radius = F64(
    Blot { center: point(0.0, 0.0), sheet: from, spread: widest_spread }.spread_on(sheet)
  ).sqrt()
  outline = layout.crease(sides, Place { sheet, side: 0 }).open_outline(shape)
  expect outline.all(it => it.length() + off_center < radius)
}

type Percent = Int where 0 <= it <= 100
data Drop { bearing: u8, percent_out: Percent, sheet: Level, then_creep: Percent }

// The model keeps every drop, and walks along each crease in search of a wet spot. It finds the
// creases from the corners of the base. A blot that stops within 1 of a crease can count either
// way.
fn check_creases(sides: Sides, drops: [Drop]) {
  var wetness = Wetness(sides), model = List<Blot>()
  for drop in drops {
    out = layout.base_radius(drop.sheet) * F64(drop.percent_out) / 100.0
    center = heading(F64(drop.bearing)) * out
    blots_before = wetness.blots.size
    wetness.touch(center, drop.sheet)
    wetness.creep(drop.then_creep * 100)

    // A drop that falls where it's wet already adds nothing. On the very edge, rounding decides.
    depth = depth_in(model, center, drop.sheet)
    is_dry = if depth.abs() < 1e-9 { wetness.blots.size > blots_before } else { depth < 0.0 }
    if is_dry { model.push(Blot { center, sheet: drop.sheet }) }
    for edit blot in model {
      blot.spread = min(blot.spread + drop.then_creep * 100, 180_000)
    }

    for sheet in 0..3 {
      corners = layout.base_outline(sides, sheet)
      for side in 0..sides {
        (start, end) = (corners[(side + sides - 1) % sides], corners[side])
        spots = List.filled_by(97, i => start.mix(end, F64(i + 2) / 100.0))
        deepest = spots.map(it => depth_in(model, it, sheet)).max() else 0.0
        if deepest.abs() > 1.0 {
          expect wetness.has_reached(Place { sheet, side }) == (deepest > 0.0)
        }
      }
    }
  }
}

test "a crease is wet just when some drop has spread over a part of it" (
  sides: Sides,
  drops: List<Drop>,
) {
  check_creases(sides, drops)
}

test "and that's so when a drop lands on the very edge of the water" {
  check_creases(5, [
    Drop { bearing: 30, percent_out: 100, sheet: 1, then_creep: 64 },
    Drop { bearing: 0, percent_out: 0, sheet: 1, then_creep: 25 },
    Drop { bearing: 0, percent_out: 0, sheet: 0, then_creep: 39 },
  ])
}

// How far a spot is inside the water's edge, which is negative if it's dry.
fn depth_in(blots: [Blot], spot: Point, sheet: Level) -> F64 {
  var deepest = -1000.0
  for blot in blots {
    area = blot.spread - 14_000 * (sheet - blot.sheet).abs()
    if area >= 0 {
      deepest = max(deepest, F64(area).sqrt() - (spot - blot.center).length())
    }
  }

  deepest
}

test "a flower counts as wet through only once the water has got to every tip" (
  sides: Sides,
  from: Level,
  bearing: u8,
) {
  var wetness = Wetness(sides)
  wetness.touch(heading(F64(bearing)) * layout.base_radius(from), from)
  while not wetness.is_wet_through() { wetness.creep(1000) }
  for sheet in 0..3 {
    for side in 0..sides {
      outline = layout.crease(sides, Place { sheet, side }).open_outline(:spike)
      expect outline.all(it => depth_in(wetness.blots, it, sheet) > 0.0)
    }
  }
}
