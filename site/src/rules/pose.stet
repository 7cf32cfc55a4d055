// Where a flower's petals are in space.
//
// The claims here have their own numbers, and don't use `free_lift`, `full` or `radians`. That way
// a slip in one of those fails the proof, where otherwise it would move the claim along with the
// code. 0.1571 is just over 9° in radians, and 2.0943 is just under 120°. 180_000 is a petal that
// lies flat, in thousandths of a degree, and 100_000 is a crease that's fully swollen.
import math { pi }
import vectors { Vec3, vec3 }
import ./bloom { Bloom }
import ./crumple
import ./design { Design }
import ./layout { Crease, Place }
import ./petal { Amount, Lift, degree, full }
import ./plane { Point }
import ./shapes { Shape }

// `lift` is in radians. `shiver` leans the petal sideways, and `swelling` is from 0 to 1.
pub data Pose {
  place: Place,
  shape: Shape,
  lift: F64,
  shiver: F64 = 0.0,
  swelling: F64 = 0.0,
  crumple: Int = 0,
}

pub fn radians(lift: Lift) -> F64 { F64(lift) / F64(180 * degree) * pi }

pub fn poses_of(bloom: Bloom, seconds: F64) -> List<Pose> {
  claim result.size == bloom.petals.size
  claim every at, it in result { is_true_picture(it, bloom, at) }

  // A petal whose crease is dry is drawn shut, still and unswollen.
  claim every it in result {
    bloom.wetness.has_reached(it.place)
      or (it.lift == 0.0 and it.shiver == 0.0 and it.swelling == 0.0 and it.crumple == 0)
  }

  // A covered petal is drawn within 9° of shut until the one over it is drawn past 120°.
  claim every lower, uppers in bloom.pile.covers {
    every upper in uppers { result[lower].lift < 0.1571 or result[upper].lift > 2.0943 }
  }

  // And no bounce takes a free petal back under 120°.
  claim every at, it in result { bloom.petals[at].turn is none or it.lift > 2.0943 }

  List.filled_by(bloom.petals.size, at => pose_of(bloom, at, seconds))
}

// A pose adds nothing to its petal but a shiver while that's held down, and a bounce and a
// crumple once it's free.
spec fn is_true_picture(pose: Pose, bloom: Bloom, at: Int) -> Bool {
  require 0 <= at < bloom.petals.size

  (it, fold) = (bloom.petals[at], bloom.pile.folds[at])
  lift = F64(it.lift) / 180_000.0 * pi
  pose.place == fold.place
    and pose.shape == fold.shape
    and pose.swelling == F64(it.swelling) / 100_000.0
    and (if it.turn is none { pose.lift == lift } else { lift - 0.15 <= pose.lift <= lift })
    and (pose.shiver == 0.0 or (it.turn is none and it.strain > 0))
    and (pose.crumple == 0 or (it.turn is not none and bloom.sogginess > 0))
}

fn pose_of(bloom: Bloom, at: Int, seconds: F64) -> Pose {
  require 0 <= at < bloom.petals.size
  claim is_true_picture(result, bloom, at)
  claim if bloom.petals[at].lift < 9 * degree { result.lift < 0.1571 }
  claim if bloom.petals[at].lift >= 120 * degree { result.lift > 2.0943 }

  (it, fold) = (bloom.petals[at], bloom.pile.folds[at])
  is_shivering = it.strain > 0 and bloom.stage(at) == :straining
  phase = seconds * 21.0 + F64(at) * 2.4
  Pose {
    place: fold.place,
    shape: fold.shape,
    lift: radians(it.lift) - bounce(it.rested),
    shiver: if is_shivering { shiver(fold.shape, it.strain, phase) } else { 0.0 },
    swelling: F64(it.swelling) / F64(full),
    crumple: crumple.stage_at(bloom.sogginess, it.lift),
  }
}

fn shiver(shape: Shape, strain: Amount, phase: F64) -> F64 {
  widest_shiver(shape) * F64(strain) / F64(full) * phase.sin()
}

// A spike's tip can lie just clear of a stub. They don't wait for each other, so they mustn't
// touch.
pub table widest_shiver(shape: Shape) -> F64 {
  :spike => 0.011
  else   => 0.022
}

// How far a petal has sprung back up, this many milliseconds after it flopped down.
fn bounce(rested: Int) -> F64 {
  claim 0.0 <= result <= 0.14

  if not 0 < rested < 2000 { return 0.0 }
  seconds = F64(rested) / 1000.0

  // The prover can't follow a sine, so its range is checked here.
  share = (seconds * 9.0).sin().abs() * (-seconds * 3.0).exp()
  if 0.0 <= share <= 1.0 { 0.14 * share } else { panic("a bounce only dies away") }
}

pub fn shut_poses(design: Design) -> List<Pose> {
  design.folding.order.map(place => Pose { place, shape: design.shape_at(place), lift: 0.0 })
}

pub fn open_poses(design: Design) -> List<Pose> {
  shut_poses(design).map(it => Pose { ..it, lift: radians(petal.resting_lift(it.place.sheet, 0)) })
}

// Where a point of the flat petal has got to. The z axis points up.
pub fn Pose.in_space(self, crease: Crease, flat: Point) -> Vec3<F64> {
  out = flat.dot(crease.outward) - crease.distance
  sideways = crease.outward.perpendicular() * (out * @shiver)
  below = flat + sideways - crease.outward * (out * (1.0 + @lift.cos()))
  vec3(below.x, below.y, out * @lift.sin())
}

// This points out of the face that's hidden while the petal is shut.
pub fn Pose.inner_normal(self, crease: Crease) -> Vec3<F64> {
  inward = crease.outward * -@lift.sin()
  vec3(inward.x, inward.y, -@lift.cos())
}
