// When a flower's secret is in its picture.
import math { pi }
import ./pose { Pose }

// A petal that's held down can rise almost this far, which is 9°.
const peeping_lift = pi / 20.0

// Short petals don't cover the middle, so a secret isn't just painted over. It's left out of the
// picture until a petal of the innermost sheet has begun to open.
pub fn is_showing(sheets: Int, poses: [Pose]) -> Bool {
  poses.any(it => it.place.sheet == sheets - 1 and it.lift > peeping_lift)
}

// A secret fades in from plain paper, and is all there once a petal over it stands upright.
pub fn opacity(sheets: Int, poses: [Pose]) -> F64 {
  innermost = poses.filter(it => it.place.sheet == sheets - 1)
  widest = innermost.map(it => it.lift).max() else 0.0
  ((widest - peeping_lift) / (pi / 2.0 - peeping_lift)).clamp(0.0, 1.0)
}
