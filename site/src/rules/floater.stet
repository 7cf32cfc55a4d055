// One flower's life on the pond: how it's set down, bobs, drifts and is ducked.
import ./bloom { Bloom }
import ./design { Design }
import ./layout
import ./petal { TimeStep, full }
import ./plane { Point, heading, point }
import ./pose { radians }
import ./shapes { Shape }
import ./shelf { KeptId }

const drop_height = 240.0
const lowering_speed = 420.0
const dunk_depth = 70.0

// A dunk lasts at least this many milliseconds, and three seconds under water leave a flower limp.
const shortest_dunk = 500
const ms_to_go_limp = 3000

const petal_lengths: List<F64> = Shape.all.map(shape => shape.length())

pub data Floater {
  key id: Int,
  design: Design,
  bloom: Bloom,
  position: Point,
  velocity: Point = point(0.0, 0.0),
  spin: F64 = 0.0,
  spin_speed: F64 = 0.0,
  // This is above the surface, so it's negative while the flower is under.
  height: F64 = drop_height,
  rise_speed: F64 = 0.0,
  // Nobody sets a flower down quite level, so one side of its base touches first.
  low_side: F64,
  has_landed: Bool = false,
  dunk_left: Int = 0,
  seconds_since_nudge: F64 = F64.infinity(),
  // The place that it was given on the shelf, which may since have been thrown away.
  kept_as: KeptId? = none,
}

// Any petals that are still open are folded first.
pub fn Floater.new(id: Int, unfinished: Design, position: Point, low_side: F64) -> Floater {
  // The bloom's rules speak of the petals in its pile, so none may be left out of that.
  claim every sheet in 0..unfinished.folding.sheets {
    every side in 0..unfinished.folding.sides {
      any fold in result.bloom.pile.folds { fold.place == layout.Place { sheet, side } }
    }
  }

  claim every turn, place in unfinished.folding.order {
    result.bloom.pile.folds[turn].place == place
  }

  // However often a design has been floated before, it starts shut and crisp, with no water on it.
  claim result.bloom.wetness.blots.is_empty() and result.bloom.sogginess == 0
  claim every it in result.bloom.petals { it.lift == 0 and it.swelling == 0 and it.turn is none }
  claim every it in result.bloom.petals { not it.was_flicked }

  design = unfinished.folded_shut()
  Floater { id, bloom: Bloom(design), design, position, low_side }
}

// How much room it takes on the water, which grows as its outer petals spread.
pub fn Floater.radius(self) -> F64 {
  var reach = 0.0
  for at, fold in @bloom.pile.folds {
    if fold.place.sheet > 0 { continue }
    reach += max(-radians(@bloom.petals[at].lift).cos(), 0.0) * petal_lengths[Int(fold.shape)]
  }

  115.0 + 78.0 * reach / F64(@bloom.pile.sides)
}

// From 0 at the surface to 1 when it's held right under.
pub fn Floater.submersion(self) -> F64 { (-(@height + 12.0) / (dunk_depth - 12.0)).clamp(0.0, 1.0) }

pub fn Floater.dunk(edit self) {
  if @has_landed { @dunk_left = shortest_dunk }
}

// Drops land on the side that faces the splash, and run in between the sheets.
pub fn Floater.sprinkle(edit self, from: Point, strength: F64) {
  claim every sheet in 0..@design.folding.sheets { @bloom.wetness.is_on(sheet) }

  // The water has to swell a crease before its petal moves.
  claim @bloom.petals == old @bloom.petals

  toward = (from - @position).rotate(heading(-@spin))
  for sheet in 0..@design.folding.sheets {
    @bloom.touch_water(plane.limited(toward, layout.base_radius(sheet) * 0.9), sheet)
  }

  @bloom.drench((strength * F64(full) / 8.0).to_int_clamped(0, full))
}

// A push that's off center turns the flower too.
pub fn Floater.push(edit self, impulse: Point, at: Point = point(0.0, 0.0)) {
  @velocity = plane.limited(@velocity + impulse, 1400.0)
  @spin_speed = (@spin_speed + at.cross(impulse) / 60_000.0).clamp(-2.0, 2.0)
}

// A push from someone's hand, and not from the water.
pub fn Floater.nudge(edit self, impulse: Point, at: Point = point(0.0, 0.0)) {
  @seconds_since_nudge = 0.0
  @push(impulse, at: at)
}

// How far it counts as left alone: not at all for three seconds after a nudge, and fully after
// seven.
pub fn Floater.calm(self) -> F64 { ((@seconds_since_nudge - 3.0) / 4.0).clamp(0.0, 1.0) }

// What a step of time does to a flower. No petal closes, one that's wet and uncovered moves if the
// flower is on the water, a flick carries on, and the paper gets no soggier unless it's being
// dunked.
pub spec fn Floater.follows(self, before: Floater, step: TimeStep) -> Bool {
  (was, now) = (before.bloom, @bloom)
  @id == before.id
    and identical(now.pile, was.pile)
    and (before.dunk_left > 0 or now.sogginess == was.sogginess)
    and every at, it in was.petals {
      it.lift <= now.petals[at].lift
        and (if before.has_landed and was.is_ready(at) { it.lift < now.petals[at].lift })
        and now.petals[at].keeps_its_flick(it, if before.has_landed { step } else { 0 })
    }
}

pub fn Floater.advance(edit self, step: TimeStep) {
  claim @follows(old self, step)

  seconds = F64(step) / 1000.0
  if not @has_landed { return @lower(seconds) }

  if @dunk_left > 0 {
    @dunk_left -= step
    @bloom.drench(full * step / ms_to_go_limp + 1)
  }

  @bloom.advance(step)
  @bob(seconds)
  drag = 0.9 + 1.5 * F64(@bloom.sogginess) / F64(full) + 6.0 * @submersion()
  @velocity = @velocity * (-drag * seconds).exp()
  @position += @velocity * seconds
  @spin_speed *= (-0.5 * seconds).exp()
  @spin += @spin_speed * seconds
  @seconds_since_nudge += seconds
}

fn Floater.lower(edit self, seconds: F64) {
  @height -= lowering_speed * seconds
  if @height > 0.0 { return }
  @has_landed = true
  @height = 0.0
  @rise_speed = -90.0
  @spin_speed = 0.15 * @low_side.cos()
  @bloom.touch_water(heading(@low_side) * 75.0, 0)
}

// The water holds the flower up like a spring.
fn Floater.bob(edit self, seconds: F64) {
  (level, damping) = if @dunk_left > 0 { (-dunk_depth, 12.0) } else { (0.0, 3.0) }
  @rise_speed += ((level - @height) * 40.0 - @rise_speed * damping) * seconds
  @height += @rise_speed * seconds
}

// The directions of the outer petals that flopped down in the last step.
pub fn Floater.petals_just_down(self, step: TimeStep) -> List<Point> {
  var directions = List<Point>()
  for at, fold in @bloom.pile.folds {
    if fold.place.sheet == 0 and @bloom.petals[at].rested == step {
      directions.push(layout.crease(@bloom.pile.sides, fold.place).outward.rotate(heading(@spin)))
    }
  }

  directions
}

pub fn Floater.shows_message(self) -> Bool { @design.has_message() and @bloom.is_open() }

pub fn Floater.hides_message(self) -> Bool { @design.has_message() and not @bloom.is_open() }
