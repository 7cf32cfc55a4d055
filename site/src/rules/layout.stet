// Where things are on a flower's sheets, while they lie flat. The flower's middle is the origin.
//
// A sheet is a regular polygon, its base, with a petal on each side. The crease is where they meet.
import math { pi, tau }
import ./plane { Point, heading, point }
import ./shapes { Shape }

pub const most_sheets = 3
pub const most_sides = 8

pub type Sides = Int where 5 <= it <= most_sides

// Sheet 0 is the outermost, which touches the water. Each of the others is glued inside the last.
pub type Level = Int where 0 <= it < most_sheets

// Which petal of a flower.
pub data Place { sheet: Level, side: Int }

// A crease is a little shorter than its side, to leave room for the scissors.
const crease_share = 0.96

// How far a sheet's creases are from its middle. Each base fits inside the one before.
pub table base_radius(sheet: Level) -> F64 {
  0    => 100.0
  1    => 80.0
  else => 64.0
}

// `outward` points from the middle of the flower, through the crease's middle, to the petal's tip.
pub data Crease { outward: Point, distance: F64, half_length: F64 }

pub fn crease(sides: Sides, place: Place) -> Crease {
  distance = base_radius(place.sheet)
  Crease {
    outward: heading(bearing(sides, place.sheet, F64(place.side))),
    distance,
    half_length: distance * (pi / F64(sides)).tan() * crease_share,
  }
}

// Each sheet is turned by half a petal, so that its petals show between those of the last.
fn bearing(sides: Sides, sheet: Level, side: F64) -> F64 {
  (side + F64(sheet) / 2.0) * tau / F64(sides) - pi / 2.0
}

// Puts a point of a shape's outline on the sheet.
pub fn Crease.locate(self, at: Point) -> Point {
  @outward * (@distance * (1.0 + at.y)) + @outward.perpendicular() * (@half_length * at.x)
}

pub fn Crease.ends(self) -> (Point, Point) { (@locate(point(-1.0, 0.0)), @locate(point(1.0, 0.0))) }

pub fn Crease.open_outline(self, shape: Shape) -> List<Point> {
  shape.outline().map(it => @locate(it))
}

pub fn Crease.shut_outline(self, shape: Shape) -> List<Point> {
  shape.outline().map(it => @locate(point(it.x, -it.y)))
}

pub fn base_outline(sides: Sides, sheet: Level) -> List<Point> {
  to_corner = base_radius(sheet) / (pi / F64(sides)).cos()
  List.filled_by(sides, side => heading(bearing(sides, sheet, F64(side) + 0.5)) * to_corner)
}
