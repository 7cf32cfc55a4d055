// Which parts of a flower are painted, and in what order.
import math { pi }
import vectors { Vec3 }
import ./bloom { Bloom }
import ./camera { Camera }
import ./design { Design, SheetCount }
import ./layout { Level, Sides }
import ./petal { degree, free_lift }
import ./plane
import ./pose { Pose, poses_of, radians, shut_poses }
import ./secrecy

pub type Part = base(Level) | secret | petal(Pose)

// The parts of a flower from back to front, given its petals from the bottom of the pile up.
//
// All that was folded before a petal stays on its inner side. So the petal hides all of that if
// the viewer sees its outer face, and is hidden by it otherwise.
pub fn back_to_front(camera: Camera, sides: Sides, sheets: Int, poses: [Pose]) -> List<Part> {
  // The secret is there just when a petal of the innermost sheet has swung past 9°. This says so
  // in its own words and numbers, so that a slip in secrecy.stet can't change the claim too.
  claim result.has(:secret) == poses.any(it => it.place.sheet == sheets - 1 and it.lift > pi / 20.0)

  // A petal that doesn't have to wait for a later one can rise above it. Going by lift gets nearly
  // all of those right, and leaves `untangled` few edges to compare.
  layered = poses.sorted_by(it => min(it.lift, radians(free_lift)))
  var behind = List<Part>(), in_front = List<Pose>()
  for sheet in 0..sheets {
    invariant not behind.has(:secret)

    behind.push(:base(sheet))
    for pose in reverse layered {
      if pose.place.sheet != sheet { continue }
      if camera.sees_inner_face(pose, layout.crease(sides, pose.place)) {
        behind.push(:petal(pose))
      } else {
        in_front.push(pose)
      }
    }
  }

  if secrecy.is_showing(sheets, poses) { behind.push(:secret) }
  behind + untangled(camera, sides, in_front.reversed()).map(it => Part.petal(it))
}

// Keeps the petals in order, except that one waits for any later one that it reaches over.
fn untangled(camera: Camera, sides: Sides, take waiting: List<Pose>) -> List<Pose> {
  var painted = List<Pose>()
  while not waiting.is_empty() {
    next =
      waiting.find_where(it => not waiting.any(other => reaches_over(camera, sides, it, other)))

    // No order is right for petals that hide each other in a ring.
    painted.push(waiting.remove(next else 0))
  }

  painted
}

// Whether a petal hides part of another of its sheet, where their edges cross in the picture.
fn reaches_over(camera: Camera, sides: Sides, petal: Pose, other: Pose) -> Bool {
  // It can't make up for being lifted less if it has the same shape, or is a long way behind.
  is_outdone = petal.lift <= other.lift
    and (petal.shape == other.shape
      or petal.lift * 4.0 <= other.lift
      or other.lift >= radians(free_lift))
  if petal.place.sheet != other.place.sheet or is_outdone { return false }

  (ours, theirs) = (edge_of(petal, sides), edge_of(other, sides))
  (our_line, their_line) =
    (ours.map(it => camera.picture(it)), theirs.map(it => camera.picture(it)))
  for i in 1..ours.size {
    for j in 1..theirs.size {
      (along_ours, along_theirs) =
        plane.crossing(our_line[i - 1], our_line[i], their_line[j - 1], their_line[j]) else continue

      // Of two points on one line of sight, the higher is the nearer.
      return ours[i - 1].mix(ours[i], along_ours).z > theirs[j - 1].mix(theirs[j], along_theirs).z
    }
  }

  false
}

fn edge_of(pose: Pose, sides: Sides) -> List<Vec3<F64>> {
  crease = layout.crease(sides, pose.place)
  crease.open_outline(pose.shape).map(it => pose.in_space(crease, it))
}

// Nobody can see into a flower that's on the water while its innermost petals are all but shut,
// whatever their shapes, and however far the others have opened.
pub proof fn keeps_its_secret_afloat(
  bloom: Bloom,
  sheets: SheetCount,
  camera: Camera,
  seconds: F64,
) {
  require every at, fold in bloom.pile.folds {
    fold.place.sheet != sheets - 1 or bloom.petals[at].lift <= 9 * degree
  }

  claim not back_to_front(camera, bloom.pile.sides, sheets, poses_of(bloom, seconds)).has(:secret)
}

// Nor into one that's being sent or offered.
pub proof fn keeps_its_secret_in_the_post(design: Design, camera: Camera) {
  claim not back_to_front(camera, design.folding.sides, design.folding.sheets, shut_poses(design))
    .has(:secret)
}
