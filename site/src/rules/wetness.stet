// How far water has crept through a flower's fibers.
//
// Water spreads in a round blot from each spot where it touched the paper. It slows as it goes, in
// such a way that the square of a blot's radius grows at a steady rate (Washburn's law). So
// distances here are kept squared, as whole numbers.
import ./layout { Level, Place, Sides }
import ./plane { Point }

// Soaking through to the next sheet takes as long as spreading this far.
const sheet_thickness = 14_000

// A blot this large has wet every tip of every sheet.
pub const widest_spread = 180_000

pub type Spread = Int where 0 <= it <= widest_spread

// `sheet` is the one that the water touched.
pub data Blot { center: Point, sheet: Level, spread: Spread = 0 }

// The square of the blot's radius on a sheet. It's negative if the blot has yet to get there.
pub fn Blot.spread_on(self, sheet: Level) -> Int {
  @spread - (sheet - @sheet).abs() * sheet_thickness
}

pub type Wetness { pub readonly sides: Sides, pub readonly blots: List<Blot> }

pub fn Wetness.new(sides: Sides) -> Wetness {
  claim every place: Place { not result.has_reached(place) }

  Wetness { sides, blots: [] }
}

// Whether any part of this petal's crease is wet.
pub fn Wetness.has_reached(self, place: Place) -> Bool {
  @blots.any(blot => blot.spread_on(place.sheet) > squared_gap(blot.center, @sides, place))
}

fn squared_gap(from: Point, sides: Sides, place: Place) -> Int {
  (start, end) = layout.crease(sides, place).ends()
  gap = plane.nearest_on_segment(from, start, end) - from
  gap.length_squared().to_int_clamped(0, widest_spread)
}

pub fn Wetness.is_wet_through(self) -> Bool { @blots.any(blot => blot.spread == widest_spread) }

// Whether there's water anywhere on a sheet, even if it's only a drop that has yet to spread.
pub spec fn Wetness.is_on(self, sheet: Level) -> Bool {
  any blot in @blots { blot.spread_on(sheet) >= 0 }
}

// Starts a blot, unless that spot is wet already.
pub fn Wetness.touch(edit self, center: Point, sheet: Level) {
  claim every place: Place { @has_reached(place) == (old self).has_reached(place) }
  claim identical(@blots, old @blots) or identical(@blots, old @blots + [Blot { center, sheet }])
  claim every wet: Level {
    if wet == sheet or (old self).is_on(wet) { @is_on(wet) }
  }

  is_wet = @blots.any(it => F64(it.spread_on(sheet)) >= (it.center - center).length_squared())
  if not is_wet { @blots.push(Blot { center, sheet }) }
}

pub fn Wetness.creep(edit self, amount: Spread) {
  // A crease never dries.
  claim every place: Place {
    if (old self).has_reached(place) { @has_reached(place) }
  }

  claim every sheet: Level {
    if (old self).is_on(sheet) { @is_on(sheet) }
  }

  for edit blot in @blots { blot.spread = min(blot.spread + amount, widest_spread) }
}
