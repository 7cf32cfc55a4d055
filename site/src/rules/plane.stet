// Points and polygons on a flat surface, with y pointing down.
import vectors { Vec2, vec2 }

pub type Point = Vec2<F64>

pub fn point(x: F64, y: F64) -> Point { vec2(x, y) }

// The point at distance 1 from the origin. Angles are in radians, clockwise from the right.
pub fn heading(angle: F64) -> Point { point(angle.cos(), angle.sin()) }

pub fn limited(arrow: Point, longest: F64) -> Point {
  if arrow.length() > longest { arrow.normalize_or_zero() * longest } else { arrow }
}

// The nearest point of the box that reaches from `-corner` to `corner`.
pub fn within(at: Point, corner: Point) -> Point { at.min(corner).max(-corner) }

pub fn nearest_on_segment(to: Point, start: Point, end: Point) -> Point {
  run = end - start
  start + run * ((to - start).dot(run) / run.length_squared()).clamp(0.0, 1.0)
}

// Where the segment from a to b crosses that from c to d, as a share of the way along each.
pub fn crossing(a: Point, b: Point, c: Point, d: Point) -> (F64, F64)? {
  turn = (b - a).cross(d - c)
  if turn == 0.0 { return none }
  (first, second) = ((c - a).cross(d - c) / turn, (c - a).cross(b - a) / turn)
  if 0.0 <= first <= 1.0 and 0.0 <= second <= 1.0 { (first, second) } else { none }
}

// A notch in a polygon counts as filled in, so this errs on the side of overlapping.
pub fn overlap(a: [Point], b: [Point]) -> Bool {
  not has_dividing_edge(a, b) and not has_dividing_edge(b, a)
}

// Whether a line that's parallel to one of a's edges can pass between the two polygons.
fn has_dividing_edge(a: [Point], b: [Point]) -> Bool {
  for i, corner in a {
    across = (a[(i + 1) % a.size] - corner).perpendicular()
    (a_low, a_high) = extent(a, across)
    (b_low, b_high) = extent(b, across)
    if a_high < b_low or b_high < a_low { return true }
  }

  false
}

fn extent(corners: [Point], along: Point) -> (F64, F64) {
  var low = F64.infinity(), high = -F64.infinity()
  for corner in corners {
    low = min(low, corner.dot(along))
    high = max(high, corner.dot(along))
  }

  (low, high)
}
