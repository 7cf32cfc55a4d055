// A flower in space, and how it looks from the viewer's seat.
//
// A petal is flat, so wherever it has swung to, its picture is its outline on the flat sheet under
// one affine transform. That lets SVG draw the flower in the round without changing any path.
import math { pi }
import vectors { Vec3, vec3 }
import ./bloom { Bloom }
import ./crumple
import ./design { Design, SheetCount }
import ./layout { Crease, Level, Place, Sides }
import ./petal { Amount, Lift, degree, free_lift, full }
import ./plane { Point, heading, point }
import ./shapes { Shape }

// `lift` is in radians. `shiver` leans the petal sideways, and `swelling` is from 0 to 1.
pub data Pose {
  place: Place,
  shape: Shape,
  lift: F64,
  shiver: F64 = 0.0,
  swelling: F64 = 0.0,
  crumple: Int = 0,
}

pub fn radians(lift: Lift) -> F64 { F64(lift) / F64(180 * degree) * pi }

pub fn poses_of(bloom: Bloom, seconds: F64) -> List<Pose> {
  claim result.size == bloom.petals.size
  claim every at, it in result { is_true_picture(it, bloom, at) }

  // A petal whose crease is dry is drawn shut, still and unswollen.
  claim every it in result {
    bloom.wetness.has_reached(it.place)
      or (it.lift == 0.0 and it.shiver == 0.0 and it.swelling == 0.0 and it.crumple == 0)
  }

  // A covered petal is drawn within 9° of shut until the one over it is drawn past 120°.
  claim every lower, uppers in bloom.pile.covers {
    every upper in uppers { result[lower].lift < 0.1571 or result[upper].lift > 2.0943 }
  }

  // And no bounce takes a free petal back under 120°.
  claim every at, it in result { bloom.petals[at].turn is none or it.lift > 2.0943 }

  List.filled_by(bloom.petals.size, at => pose_of(bloom, at, seconds))
}

// A pose adds nothing to its petal but a shiver while that's held down, and a bounce and a
// crumple once it's free.
spec fn is_true_picture(pose: Pose, bloom: Bloom, at: Int) -> Bool {
  require 0 <= at < bloom.petals.size

  (it, fold) = (bloom.petals[at], bloom.pile.folds[at])
  lift = F64(it.lift) / 180_000.0 * pi
  pose.place == fold.place
    and pose.shape == fold.shape
    and pose.swelling == F64(it.swelling) / 100_000.0
    and (if it.turn is none { pose.lift == lift } else { lift - 0.15 <= pose.lift <= lift })
    and (pose.shiver == 0.0 or (it.turn is none and it.strain > 0))
    and (pose.crumple == 0 or (it.turn is not none and bloom.sogginess > 0))
}

fn pose_of(bloom: Bloom, at: Int, seconds: F64) -> Pose {
  require 0 <= at < bloom.petals.size
  claim is_true_picture(result, bloom, at)
  claim if bloom.petals[at].lift < 9 * degree { result.lift < 0.1571 }
  claim if bloom.petals[at].lift >= 120 * degree { result.lift > 2.0943 }

  (it, fold) = (bloom.petals[at], bloom.pile.folds[at])
  is_shivering = it.strain > 0 and bloom.stage(at) == :straining
  phase = seconds * 21.0 + F64(at) * 2.4
  Pose {
    place: fold.place,
    shape: fold.shape,
    lift: radians(it.lift) - bounce(it.rested),
    shiver: if is_shivering { shiver(fold.shape, it.strain, phase) } else { 0.0 },
    swelling: F64(it.swelling) / F64(full),
    crumple: crumple.stage_at(bloom.sogginess, it.lift),
  }
}

fn shiver(shape: Shape, strain: Amount, phase: F64) -> F64 {
  widest_shiver(shape) * F64(strain) / F64(full) * phase.sin()
}

// A spike's tip can lie just clear of a stub. They don't wait for each other, so they mustn't
// touch.
pub table widest_shiver(shape: Shape) -> F64 {
  :spike => 0.011
  else   => 0.022
}

// How far a petal has sprung back up, this many milliseconds after it flopped down.
fn bounce(rested: Int) -> F64 {
  claim 0.0 <= result <= 0.14

  if not 0 < rested < 2000 { return 0.0 }
  seconds = F64(rested) / 1000.0

  // The prover can't follow a sine, so its range is checked here.
  share = (seconds * 9.0).sin().abs() * (-seconds * 3.0).exp()
  if 0.0 <= share <= 1.0 { 0.14 * share } else { panic("a bounce only dies away") }
}

pub fn shut_poses(design: Design) -> List<Pose> {
  design.folding.order.map(place => Pose { place, shape: design.shape_at(place), lift: 0.0 })
}

pub fn open_poses(design: Design) -> List<Pose> {
  shut_poses(design).map(it => Pose { ..it, lift: radians(petal.resting_lift(it.place.sheet, 0)) })
}

// Where a point of the flat petal has got to. The z axis points up.
pub fn Pose.in_space(self, crease: Crease, flat: Point) -> Vec3<F64> {
  out = flat.dot(crease.outward) - crease.distance
  sideways = crease.outward.perpendicular() * (out * @shiver)
  below = flat + sideways - crease.outward * (out * (1.0 + @lift.cos()))
  vec3(below.x, below.y, out * @lift.sin())
}

// This points out of the face that's hidden while the petal is shut.
pub fn Pose.inner_normal(self, crease: Crease) -> Vec3<F64> {
  inward = crease.outward * -@lift.sin()
  vec3(inward.x, inward.y, -@lift.cos())
}

// The flower is turned by `spin`, and seen from `tilt` radians short of straight above.
pub data Camera { spin: F64, tilt: F64 }

fn Camera.turned(self, at: Vec3<F64>) -> Vec3<F64> {
  flat = point(at.x, at.y).rotate(heading(@spin))
  vec3(flat.x, flat.y, at.z)
}

pub fn Camera.picture(self, at: Vec3<F64>) -> Point {
  turned = @turned(at)
  point(turned.x, turned.y * @tilt.cos() - turned.z * @tilt.sin())
}

// The sun is high up, to the left and behind.
const to_sun = vec3(-0.42, -0.28, 0.863)

// Where a point's shadow falls in the picture.
pub fn Camera.shadow(self, at: Vec3<F64>) -> Point {
  turned = @turned(at)
  fallen = turned - to_sun * (turned.z / to_sun.z)
  point(fallen.x, fallen.y * @tilt.cos())
}

pub fn Camera.sees_inner_face(self, pose: Pose, crease: Crease) -> Bool {
  @turned(pose.inner_normal(crease)).dot(vec3(0.0, @tilt.sin(), @tilt.cos())) > 0.0
}

// How dark the face that's in view is, from 0 to 1.
pub fn Camera.shade(self, pose: Pose, crease: Crease) -> F64 {
  facing = if @sees_inner_face(pose, crease) { 1.0 } else { -1.0 }
  (0.9 - facing * @turned(pose.inner_normal(crease)).dot(to_sun)).clamp(0.0, 1.0)
}

pub type Part = base(Level) | secret | petal(Pose)

// The parts of a flower from back to front, given its petals from the bottom of the pile up.
//
// All that was folded before a petal stays on its inner side. So the petal hides all of that if
// the viewer sees its outer face, and is hidden by it otherwise.
pub fn Camera.back_to_front(self, sides: Sides, sheets: Int, poses: [Pose]) -> List<Part> {
  // The secret is there just when a petal of the innermost sheet has swung past 9°.
  claim result.has(:secret) == poses.any(it => it.place.sheet == sheets - 1 and it.lift > pi / 20.0)

  // A petal that doesn't have to wait for a later one can rise above it. Going by lift gets nearly
  // all of those right, and leaves `untangled` few edges to compare.
  layered = poses.sorted_by(it => min(it.lift, radians(free_lift)))
  var behind = List<Part>(), in_front = List<Pose>()
  for sheet in 0..sheets {
    invariant not behind.has(:secret)

    behind.push(:base(sheet))
    for pose in reverse layered {
      if pose.place.sheet != sheet { continue }
      if @sees_inner_face(pose, layout.crease(sides, pose.place)) {
        behind.push(:petal(pose))
      } else {
        in_front.push(pose)
      }
    }
  }

  if poses.any(it => it.place.sheet == sheets - 1 and it.lift > peeping_lift) {
    behind.push(:secret)
  }

  behind + @untangled(sides, in_front.reversed()).map(it => Part.petal(it))
}

// A petal that's held down can rise almost this far, which is 9°.
const peeping_lift = pi / 20.0

// A secret fades in from plain paper, and is all there once a petal over it stands upright.
pub fn secret_opacity(sheets: Int, poses: [Pose]) -> F64 {
  innermost = poses.filter(it => it.place.sheet == sheets - 1)
  widest = innermost.map(it => it.lift).max() else 0.0
  ((widest - peeping_lift) / (pi / 2.0 - peeping_lift)).clamp(0.0, 1.0)
}

// Nobody can see into a flower that's on the water while its innermost petals are all but shut,
// whatever their shapes, and however far the others have opened.
pub proof fn keeps_its_secret_afloat(
  bloom: Bloom,
  sheets: SheetCount,
  camera: Camera,
  seconds: F64,
) {
  require every at, fold in bloom.pile.folds {
    fold.place.sheet != sheets - 1 or bloom.petals[at].lift <= 9 * degree
  }

  claim not camera.back_to_front(bloom.pile.sides, sheets, poses_of(bloom, seconds)).has(:secret)
}

// Nor into one that's being sent or offered.
pub proof fn keeps_its_secret_in_the_post(design: Design, camera: Camera) {
  claim not camera.back_to_front(design.folding.sides, design.folding.sheets, shut_poses(design))
    .has(:secret)
}

// Keeps the petals in order, except that one waits for any later one that it reaches over.
fn Camera.untangled(self, sides: Sides, take waiting: List<Pose>) -> List<Pose> {
  var painted = List<Pose>()
  while not waiting.is_empty() {
    next = waiting.find_where(it => not waiting.any(other => @reaches_over(sides, it, other)))

    // No order is right for petals that hide each other in a ring.
    painted.push(waiting.remove(next else 0))
  }

  painted
}

// Whether a petal hides part of another of its sheet, where their edges cross in the picture.
fn Camera.reaches_over(self, sides: Sides, petal: Pose, other: Pose) -> Bool {
  // It can't make up for being lifted less if it has the same shape, or is a long way behind.
  is_outdone = petal.lift <= other.lift
    and (petal.shape == other.shape
      or petal.lift * 4.0 <= other.lift
      or other.lift >= radians(free_lift))
  if petal.place.sheet != other.place.sheet or is_outdone { return false }

  (ours, theirs) = (petal.edge(sides), other.edge(sides))
  (our_line, their_line) = (ours.map(it => @picture(it)), theirs.map(it => @picture(it)))
  for i in 1..ours.size {
    for j in 1..theirs.size {
      (along_ours, along_theirs) =
        plane.crossing(our_line[i - 1], our_line[i], their_line[j - 1], their_line[j]) else continue

      // Of two points on one line of sight, the higher is the nearer.
      return ours[i - 1].mix(ours[i], along_ours).z > theirs[j - 1].mix(theirs[j], along_theirs).z
    }
  }

  false
}

fn Pose.edge(self, sides: Sides) -> List<Vec3<F64>> {
  crease = layout.crease(sides, @place)
  crease.open_outline(@shape).map(it => @in_space(crease, it))
}
