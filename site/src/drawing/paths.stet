// The text of SVG paths and transforms.
import ../rules/plane { Point, point }

fn pair(at: Point) -> Text { "{at.x.to_fixed(1)} {at.y.to_fixed(1)}" }

pub fn line(points: [Point]) -> Text { "M {points.map(pair).join(" L ")}" }

pub fn polygon(corners: [Point]) -> Text { "{line(corners)} Z" }

pub fn translate(to: Point) -> Text { "translate({to.x.to_fixed(2)} {to.y.to_fixed(2)})" }

// The transform that does what `move` does, which has to keep straight lines straight.
pub fn matrix(move: fn(Point) -> Point) -> Text {
  origin = move(point(0.0, 0.0))
  across = move(point(1.0, 0.0)) - origin
  down = move(point(0.0, 1.0)) - origin
  numbers = [across.x, across.y, down.x, down.y, origin.x, origin.y]
  "matrix({numbers.map(it => it.to_fixed(4)).join(" ")})"
}

expect polygon([point(0.0, 1.0), point(2.26, -3.0)]) == "M 0.0 1.0 L 2.3 -3.0 Z"

expect matrix(it => point(it.x * 2.0 + it.y * 3.0 + 5.0, it.y + 7.0))
  == "matrix(2.0000 0.0000 3.0000 1.0000 5.0000 7.0000)"
