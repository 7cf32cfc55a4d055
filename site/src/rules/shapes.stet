// The shapes that a petal can be cut to.
import ./plane { Point, point }

pub table Shape | label: Str {
  lotus         | "Lotus"
  round         | "Round"
  heart         | "Heart"
  tulip         | "Tulip"
  spike         | "Spike"
  stub          | "Stub"
}

// A cubic Bézier curve, which starts where the one before it ended.
data Curve { first_pull: Point, second_pull: Point, end: Point }

const points_per_curve = 9

fn curve(x1: F64, y1: F64, x2: F64, y2: F64, x: F64, y: F64) -> Curve {
  Curve { first_pull: point(x1, y1), second_pull: point(x2, y2), end: point(x, y) }
}

fn Curve.at(self, start: Point, t: F64) -> Point {
  rest = 1.0 - t
  pulls = (@first_pull * rest + @second_pull * t) * (3.0 * rest * t)
  start * rest.powi(3) + pulls + @end * t.powi(3)
}

// The cut from one end of the crease, at (1, 0), to the petal's middle line, where x is 0. A y of 1
// is as far as it is from the crease to the middle of the flower.
fn Shape.cut(self) -> List<Curve> {
  match self {
    :lotus => [curve(1.1, 0.25, 1.25, 0.55, 1.1, 0.88), curve(0.93, 1.25, 0.3, 1.45, 0.0, 1.72)]
    :round => [curve(1.08, 0.25, 1.2, 0.5, 1.2, 0.8), curve(1.2, 1.2, 0.66, 1.48, 0.0, 1.48)]
    :heart => [curve(1.08, 0.35, 1.26, 0.7, 1.24, 1.1), curve(1.2, 1.6, 0.3, 1.7, 0.0, 1.26)]
    :tulip => [
      curve(1.2, 0.45, 1.25, 0.95, 0.92, 1.48),
      curve(0.75, 1.42, 0.56, 1.34, 0.44, 1.24),
      curve(0.36, 1.4, 0.2, 1.54, 0.0, 1.66),
    ]
    :spike => [curve(0.9, 0.6, 0.4, 1.2, 0.0, 1.76)]
    :stub => [curve(1.0, 0.4, 0.55, 0.66, 0.0, 0.72)]
  }
}

// One half of the outline, from the crease to the tip.
pub fn Shape.half_outline(self) -> List<Point> {
  var start = point(1.0, 0.0)
  var points: List<Point> = [start]
  for part in @cut() {
    for step in 1..=points_per_curve { points.push(part.at(start, F64(step) / points_per_curve)) }
    start = part.end
  }

  points
}

pub fn Shape.outline(self) -> List<Point> {
  half = @half_outline()
  half + half[..half.size - 1].reversed().map(it => point(-it.x, it.y))
}

pub fn Shape.length(self) -> F64 {
  @half_outline().map(it => it.y).max() else panic("an outline has points")
}
