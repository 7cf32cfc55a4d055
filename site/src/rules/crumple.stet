// How soggy paper bends out of shape.
import ./petal { Amount, Lift, degree, free_lift, full }
import ./plane { Point, point }

// It crumples in this many stages, so that a petal's outline is seldom worked out again.
const stages = 8

// A petal keeps its shape in the bud, and crumples as it flops out. A crumpled one would reach
// across its neighbors' creases, and over petals that don't wait for it.
pub fn stage_at(sogginess: Amount, lift: Lift) -> Int {
  claim 0 <= result <= stages
  claim if lift < free_lift { result == 0 }

  min(sogginess * stages / full, max(lift - free_lift, 0) / (6 * degree))
}

// Bends and puckers a point of a petal's shape, and each petal in a way of its own.
pub fn crumpled(at: Point, stage: Int, side: Int) -> Point {
  phase = F64(side) * 2.1
  bend = 0.2 * at.y * (at.y * 2.2 + phase).sin()
  pucker = point(0.1 * (at.y * 13.0 + at.x * 2.0 + phase).sin(), 0.05 * (at.x * 6.0 + phase).sin())
  at + (point(bend, -0.07) + pucker) * (at.y * F64(stage) / F64(stages))
}
