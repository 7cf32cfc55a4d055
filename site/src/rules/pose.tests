import ./design { SheetCount }
import ./samples { jumbled_flower, plain_flower }

const top = Place { sheet: 0, side: 0 }
const top_tip = point(0.0, -250.0)

test "a tip swings from over the middle, through upright, to flat" {
  crease = layout.crease(6, top)
  for (degrees, y, z) in [(0, 50.0, 0.0), (90, -100.0, 150.0), (180, -250.0, 0.0)] {
    pose = Pose { place: top, shape: :lotus, lift: radians(degrees * degree) }
    expect (pose.in_space(crease, top_tip) - vec3(0.0, y, z)).length() < 0.001
  }
}

test "wet petals that are held down swell and shiver, while the dry ones over them keep still" {
  var bloom = Bloom(plain_flower(:lotus, [0, 4, 1, 5, 2, 3]))
  bloom.touch_water(point(0.0, -80.0), 0)
  for _ in 0..40 { bloom.advance(50) }
  poses = poses_of(bloom, 2.0)
  expect poses.filter(it => it.swelling > 0.0).map(it => it.place.side) == [0, 1, 5]
  expect poses.filter(it => it.shiver != 0.0).map(it => it.place.side) == [0, 1, 5]
  expect poses.all(it => it.lift == 0.0 and it.shiver.abs() <= 0.022)
}

test "a bounce rises by about five degrees, and has died away in a second" {
  expect bounce(0) == 0.0 and bounce(140).to_degrees().is_near(5.0, 0.1)
  for rested in 1000..3000 { expect bounce(rested).to_degrees() < 0.4 }
}

fn names(parts: [Part]) -> Text {
  parts
    .map(part => match part {
      :base(_) => "base"
      :secret => "secret"
      :petal(pose) => "{pose.place.side}"
    })
    .join(" ")
}

test "shut petals are drawn over the secret as they were folded, and upright ones by nearness" {
  camera = Camera { spin: 0.0, tilt: 0.5 }
  shut = poses_of(Bloom(plain_flower(:lotus, [1, 4, 2, 5, 3, 0])), 0.0)
  expect names(camera.back_to_front(6, 1, shut)) == "base secret 1 4 2 5 3 0"
  upright = shut.map(it => Pose { ..it, lift: pi / 2.0 })
  expect names(camera.back_to_front(6, 1, upright)) == "base 0 5 1 secret 4 2 3"
}

// What follows checks the first rule in space, on the poses that are drawn. It knows nothing of
// which petals were thought to overlap, or of how much room they were given.

data Cutout { crease: Crease, outline: List<Point>, height: F64 }

fn cutouts(bloom: Bloom) -> List<Cutout> {
  List.filled_by(bloom.petals.size, at => {
    fold = bloom.pile.folds[at]
    crease = layout.crease(bloom.pile.sides, fold.place)
    Cutout { crease, outline: crease.open_outline(fold.shape), height: 0.001 * F64(at) }
  })
}

fn is_inside(at: Point, outline: [Point]) -> Bool {
  var crossings = 0
  for i, a in outline {
    b = outline[(i + 1) % outline.size]
    if (a.y > at.y) != (b.y > at.y) and at.x < a.x + (at.y - a.y) * (b.x - a.x) / (b.y - a.y) {
      crossings += 1
    }
  }

  crossings % 2 == 1
}

// The edge of `mover`, where x and y are a place on the flat `other` and z is the height off it.
fn seen_from(other: Cutout, its: Pose, mover: Cutout, pose: Pose) -> List<Vec3<F64>> {
  (outward, along) = (other.crease.outward, other.crease.outward.perpendicular())
  hinge = outward * other.crease.distance
  origin = vec3(hinge.x, hinge.y, other.height - mover.height)
  to_tip = vec3(-outward.x * its.lift.cos(), -outward.y * its.lift.cos(), its.lift.sin())
  normal = its.inner_normal(other.crease)
  mover.outline.map(corner => {
    offset = pose.in_space(mover.crease, corner) - origin
    out = offset.dot(to_tip)
    flat = hinge + outward * out + along * (point(offset.x, offset.y).dot(along) - out * its.shiver)
    vec3(flat.x, flat.y, offset.dot(normal))
  })
}

fn has_passed_through(shapes: [Cutout], before: [Pose], after: [Pose]) -> Bool {
  for a, mover in shapes {
    for b, other in shapes {
      if a == b or (before[a].lift == after[a].lift and before[b].lift == after[b].lift) {
        continue
      }

      ends = seen_from(other, after[b], mover, after[a])
      for i, start in seen_from(other, before[b], mover, before[a]) {
        if start.z * ends[i].z >= 0.0 { continue }
        hit = start.mix(ends[i], start.z / (start.z - ends[i].z))
        if is_inside(point(hit.x, hit.y), other.outline) { return true }
      }
    }
  }

  false
}

fn opens_cleanly(design: Design, soaking: Amount) -> Bool {
  var bloom = Bloom(design), before = poses_of(bloom, 0.0), seconds = 0.0
  shapes = cutouts(bloom)
  bloom.touch_water(point(50.0, 30.0), 0)
  bloom.drench(soaking)
  while bloom.petals.any(it => it.rested < 500) {
    bloom.advance(50)
    seconds += 0.05
    after = poses_of(bloom, seconds)
    if has_passed_through(shapes, before, after) { return false }
    before = after
  }

  true
}

test "the check in space notices a petal that opens from under another" {
  bloom = Bloom(plain_flower(:lotus, [0, 1, 2, 3, 4]))
  shut = poses_of(bloom, 0.0)
  for at in 0..5 {
    var lifted = copy shut
    lifted[at].lift = 0.05
    expect has_passed_through(cutouts(bloom), shut, lifted) == (at < 4)
  }
}

test "no petal's edge passes through another petal" (
  sides: Sides,
  sheets: SheetCount,
  seed: u16,
  soaking: Amount,
) {
  set_time_limit(120s)
  expect opens_cleanly(jumbled_flower(sides, sheets, seed), soaking)
}

test "nor does it when all of the petals have one shape" {
  set_time_limit(120s)
  var design = jumbled_flower(each(5..=8), 2, 1)
  shape = each(0..Shape.all.size)
  for sheet in 0..2 { design.cut_sheet(sheet, Shape.all[shape]) }
  expect opens_cleanly(design, 0)
}
