// Checks the first rule in space, on the outlines and poses that are drawn. It knows nothing of
// which petals were thought to overlap, or of how much room they were given.
import vectors { Vec3, vec3 }
import ./bloom { Bloom }
import ./camera { Camera }
import ./crumple { crumpled }
import ./design { Design, SheetCount }
import ./floater { Floater }
import ./layout { Crease, Place, Sides }
import ./painting
import ./petal { TimeStep }
import ./plane { Point, heading, point }
import ./pose { Pose, poses_of }
import ./samples { is_inside, jumbled_flower, plain_flower }
import ./shapes { Shape }
import ./frame

// A petal at one moment. `outline` is on the flat sheet, and `edge` is the same in space.
data Solid {
  pose: Pose,
  crease: Crease,
  outline: List<Point>,
  edge: List<Vec3<F64>>,
  hinge: Vec3<F64>,
  normal: Vec3<F64>,
}

// Paper has a thickness, so a petal lies a little higher than those that were folded before it.
fn solid(sides: Sides, turn: Int, pose: Pose) -> Solid {
  crease = layout.crease(sides, pose.place)
  raised = vec3(0.0, 0.0, 0.001 * F64(turn))
  outline =
    pose.shape.outline().map(it => crease.locate(crumpled(it, pose.crumple, pose.place.side)))
  Solid {
    pose,
    crease,
    edge: outline.map(it => pose.in_space(crease, it) + raised),
    outline,
    hinge: pose.in_space(crease, crease.outward * crease.distance) + raised,
    normal: pose.inner_normal(crease),
  }
}

fn Solid.height_of(self, at: Vec3<F64>) -> F64 { (at - @hinge).dot(@normal) }

// The spot on the flat sheet that a point in space is over.
fn Solid.spot_under(self, at: Vec3<F64>) -> Point {
  (outward, along, offset) = (@crease.outward, @crease.outward.perpendicular(), at - @hinge)
  inward = outward * -@pose.lift.cos()
  out = offset.dot(vec3(inward.x, inward.y, @pose.lift.sin()))
  across = point(offset.x, offset.y).dot(along) - out * @pose.shiver
  outward * (@crease.distance + out) + along * across
}

// Whether an edge went through a petal, on its way from `start` to `end`.
fn pierces(start: [Vec3<F64>], end: [Vec3<F64>], before: Solid, after: Solid) -> Bool {
  for i, from in start {
    (first, last) = (before.height_of(from), after.height_of(end[i]))
    if first * last >= 0.0 { continue }
    hit = before.spot_under(from).mix(after.spot_under(end[i]), first / (first - last))
    if is_inside(hit, after.outline) { return true }
  }

  false
}

// The positions in the pile of two petals, if one has passed through the other.
fn find_crossing(before: [Solid], after: [Solid]) -> (Int, Int)? {
  has_moved = List.filled_by(before.size, at => before[at].edge != after[at].edge)
  for a in 0..before.size {
    for b in 0..before.size {
      if a == b or not (has_moved[a] or has_moved[b]) { continue }
      if pierces(before[a].edge, after[a].edge, before[b], after[b]) { return (a, b) }
    }
  }

  none
}

test "the check notices a petal that opens from under another" {
  shut = pose.shut_poses(plain_flower(:lotus, [0, 1, 2, 3, 4]))
  before = List.filled_by(5, at => solid(5, at, shut[at]))
  for at in 0..5 {
    var after = copy before
    after[at] = solid(5, at, Pose { ..shut[at], lift: 0.05 })
    expect (find_crossing(before, after) is none) == (at == 4)
  }
}

// A flower that's looked at in each frame. Time passes by each of `steps` in turn.
data Outing {
  flower: Floater,
  steps: List<TimeStep>,
  steps_taken: Int = 0,
  ms: Int = 0,
  solids: List<Solid> = [],
  // For this many more milliseconds, each petal is flicked as soon as it can be.
  flicking_left: Int = 0,
}

fn Outing.new(design: Design, low_side: F64, steps: [TimeStep]) -> Outing {
  var outing = Outing { flower: Floater(0, design, point(0.0, 0.0), low_side), steps }
  outing.solids = outing.look()
  outing
}

fn Outing.look(self) -> List<Solid> {
  bloom = @flower.bloom
  poses = poses_of(bloom, F64(@ms) / 1000.0)
  List.filled_by(poses.size, at => {
    if @solids.get(at) is some(same) and same.pose == poses[at] { return same }
    solid(bloom.pile.sides, at, poses[at])
  })
}

// A frame takes one step, or as many short ones as make a sixtieth of a second.
fn Outing.next_frame(edit self, is_held_under: Bool = false) {
  end = @ms + 16
  while @ms < end {
    step = @steps[@steps_taken % @steps.size]
    if is_held_under { @flower.dunk() }
    if @flicking_left > 0 {
      for at in 0..@flower.bloom.petals.size { @flower.bloom.flick(at) }
      @flicking_left -= step
    }

    @flower.advance(step)
    @steps_taken += 1
    @ms += step
  }

  after = @look()
  expect find_crossing(@solids, after) is none
  @solids = after
}

fn Outing.wait(edit self, ms: Int, is_held_under: Bool = false) {
  end = @ms + ms
  while @ms < end { @next_frame(is_held_under: is_held_under) }
}

fn Outing.wait_until_free(edit self, count: Int) {
  while @flower.bloom.free_count < min(count, @flower.bloom.petals.size) {
    expect @ms < 120_000
    @next_frame()
  }
}

fn Outing.finish(edit self) {
  @wait_until_free(@flower.bloom.petals.size)
  while @flower.bloom.petals.any(it => it.rested < 1000) {
    expect @ms < 120_000
    @next_frame()
  }
}

type Tenths = Int where 0 <= it <= 10
type Act = splash(bearing: u8, strength: Tenths) | dunk(length: Tenths) | flick(length: Tenths)

// It's done once this share of the petals is free, and then after a pause of up to a second.
data Prank { progress: Tenths, pause: Tenths, act: Act }

type Pranks = List<Prank> where it.size <= 5
type Steps = List<TimeStep> where 1 <= it.size <= 3

fn Outing.play(edit self, prank: Prank) {
  @wait_until_free(@flower.bloom.petals.size * prank.progress / 10)
  @wait(prank.pause * 100)
  match prank.act {
    :splash(bearing, strength) => {
      @flower.sprinkle(@flower.position + heading(F64(bearing)) * 200.0, F64(strength) / 10.0)
    }
    :dunk(length) => @wait(length * 320, is_held_under: true)
    :flick(length) => @flicking_left = 1 + length * 500
  }
}

test "no petal passes through another, wherever and whenever a flower is wetted or flicked" (
  sides: Sides,
  sheets: SheetCount,
  seed: u16,
  low_side: u8,
  steps: Steps,
  pranks: Pranks,
) {
  set_time_limit(120s)
  var outing = Outing(jumbled_flower(sides, sheets, seed), F64(low_side), steps)
  for prank in pranks.sorted_by(it => it.progress) { outing.play(prank) }
  outing.finish()
}

test "nor does one when all of the petals have one shape" {
  set_time_limit(120s)
  var design = jumbled_flower(each(5..=8), 2, 1)
  shape = each(0..Shape.all.size)
  for sheet in 0..2 { design.cut_sheet(sheet, Shape.all[shape]) }
  var outing = Outing(design, 0.5, [50])
  outing.finish()
}

test "nor when it's held under until it's limp, from any point in its opening" {
  set_time_limit(120s)
  var outing = Outing(jumbled_flower(5, 3, 2), 0.0, [each(1, 17, 50)])
  outing.wait(600)
  outing.wait_until_free(each(0..=15))
  outing.wait(3200, is_held_under: true)
  expect outing.flower.bloom.is_limp()
  outing.finish()
}

test "nor when each petal is flicked as soon as it lifts, however soggy it is" (
  sides: Sides,
  sheets: SheetCount,
  seed: u16,
  steps: Steps,
  soaking: Tenths,
) {
  set_time_limit(120s)
  var outing = Outing(jumbled_flower(sides, sheets, seed), 0.0, steps)
  outing.flower.bloom.drench(soaking * 10_000)
  outing.flicking_left = 120_000
  outing.finish()
}

test "nor when a limp inner petal is flicked just as the last outer one comes free" {
  set_time_limit(120s)
  var design = jumbled_flower(each(5..=8), 3, 1)
  shape = each(0..Shape.all.size)
  for sheet in 0..3 { design.cut_sheet(sheet, Shape.all[shape]) }
  var outing = Outing(design, 0.5, [each(1, 17, 50)])
  outing.wait(3800, is_held_under: true)
  outing.flicking_left = 120_000
  outing.finish()
}

test "nor when a spike lies just clear of a stub, however soggy they are" {
  set_time_limit(120s)
  (sides, apart) = each((7, 2), (8, 2), (8, 3))
  spike = each(0..sides)
  stub = (spike + each(apart, sides - apart)) % sides
  others = List.filled_by(sides, side => side).filter(it => it != spike and it != stub)
  var design = plain_flower(:stub, others + [stub, spike])
  design.sheets[0].shapes[spike] = :spike

  // The stub's crease is the first to get wet.
  outward = layout.crease(sides, Place { sheet: 0, side: stub }).outward
  var outing = Outing(design, outward.y.atan2(outward.x), [50])
  outing.flower.bloom.drench(each(0, 50_000, 100_000))
  outing.finish()
}

test "nor when a dunk ends just as an inner petal comes down on an outer one" {
  var outing = Outing(jumbled_flower(7, 2, 2), 0.0, [1])
  outing.play(Prank { progress: 4, pause: 2, act: :dunk(8) })
  outing.finish()
}

test "nor when a heart gets soggy while it's shut against its neighbor's crease" {
  var outing = Outing(jumbled_flower(5, 1, 0), 0.0, [1])
  outing.wait(1920, is_held_under: true)
  outing.finish()
}

test "nor when a spike shivers beside a stub that's lifting" {
  var outing = Outing(jumbled_flower(8, 2, 18464), 104.0, [2])
  outing.finish()
}

// Whether `front` hides some of the edge of `back`, from someone who's looking along `-to_viewer`.
fn hides(front: Solid, back: Solid, to_viewer: Vec3<F64>) -> Bool {
  back.edge.any(corner => {
    distance = -front.height_of(corner) / to_viewer.dot(front.normal)
    distance > 0.0 and is_inside(front.spot_under(corner + to_viewer * distance), front.outline)
  })
}

// A petal that was painted over a nearer one would seem to have come through it.
fn check_painting(camera: Camera, sides: Sides, sheets: SheetCount, solids: [Solid]) {
  toward = point(0.0, camera.tilt.sin()).rotate(heading(-camera.spin))
  to_viewer = vec3(toward.x, toward.y, camera.tilt.cos())
  expect camera.picture(to_viewer).length() < 0.001

  painted = painting.back_to_front(camera, sides, sheets, solids.map(it => it.pose))
    .filter_map(part => {
      :petal(pose) = part else return none
      solids.find_where(it => it.pose == pose)
    })

  expect painted.size == solids.size
  for at, later in painted {
    for earlier in painted[..at] {
      expect not hides(solids[earlier], solids[later], to_viewer)
      expect not hides(solids[later], solids[earlier], -to_viewer)
    }
  }
}

// A flower that's bobbing is seen from up to this much higher or lower.
const most_bob = 0.3

test "a petal is never painted over one that's in front of it" (
  sides: Sides,
  sheets: SheetCount,
  seed: u16,
  turned: u8,
  bob: Tenths,
) {
  set_time_limit(120s)
  camera = Camera { spin: F64(turned), tilt: frame.tilt + most_bob * F64(bob - 5) / 5.0 }
  is_flicking = each(false, true)
  var flower = Floater(0, jumbled_flower(sides, sheets, seed), point(0.0, 0.0), 0.0)
  while flower.bloom.petals.any(it => it.rested == 0) {
    if is_flicking and flower.bloom.numbers_at(:opening).first() is some(number) {
      flower.bloom.flick(number - 1)
    }

    for _ in 0..5 { flower.advance(50) }
    poses = poses_of(flower.bloom, 0.0)
    check_painting(
      camera,
      sides,
      sheets,
      List.filled_by(poses.size, at => solid(sides, at, poses[at])),
    )
  }
}

// Few jumbled flowers have such a pair on the move at once, so this tries them all.
test "nor is one of two that don't overlap, however far each has risen" {
  set_time_limit(120s)
  sides: Sides = each(5..=8)
  (first, second) = (each(0..Shape.all.size), each(0..Shape.all.size))
  for apart in 2..=sides / 2 {
    others = List.filled_by(sides, side => side).filter(it => it != 0 and it != apart)
    var design = plain_flower(Shape.all[first], [0, apart] + others)
    design.sheets[0].shapes[apart] = Shape.all[second]
    if Bloom(design).pile.covers[0].has(1) { continue }

    shut = pose.shut_poses(design)
    lifts = [0.0, 0.04, 0.1, 0.2, 0.3, 0.45, 0.6, 0.8, 1.1, 1.5, 2.0]
    for a in lifts {
      for b in lifts {
        pair = [
          solid(sides, 0, Pose { ..shut[0], lift: a }),
          solid(sides, 1, Pose { ..shut[1], lift: b }),
        ]
        for hour in 0..12 {
          camera = Camera { spin: F64(hour) * 0.524, tilt: frame.tilt + most_bob * F64(hour % 2) }
          check_painting(camera, sides, 1, pair)
        }
      }
    }
  }
}
