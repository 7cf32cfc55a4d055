// A folded flower on the water, opening. The brief's two rules are claims on this type.
import ./design { Design }
import ./layout { Level }
import ./petal { Amount, Lift, Petal, TimeStep, degree, free_lift, full, room_under }
import ./pile { Pile }
import ./plane { Point }
import ./supplies { Paper }
import ./wetness { Wetness }

// `petals` is in the order of the pile, so a petal's position says when it was folded.
pub type Bloom {
  pub readonly pile: Pile,
  pub readonly paper: Paper,
  pub readonly wetness: Wetness,
  pub readonly petals: List<Petal>,
  pub readonly free_count: Int = 0,
  pub readonly sogginess: Amount = 0,
}
  claim @petals.size == @pile.folds.size and @wetness.sides == @pile.sides
  // A petal never opens through one that's folded over it.
  claim every lower, uppers in @pile.covers {
    every upper in uppers { @petals[lower].lift <= room_under(@petals[upper].lift) }
  }
  // So overlapping petals come free in the reverse of their folding order.
  claim every lower, uppers in @pile.covers {
    every upper in uppers { came_free_in_order(@petals[upper], @petals[lower]) }
  }
  claim every it in @petals {
    if it.turn is some(turn) {
      turn < @free_count and it.lift >= free_lift
    } else {
      it.lift < free_lift
    }
  }
  claim @free_count == @petals.count(it => it.turn is not none)
  claim every it in @petals {
    it.rested == 0 or (it.rested > 0 and it.lift >= 134 * degree)
  }
  // A crease starts to push only when water has reached it.
  claim every at, it in @petals {
    @wetness.has_reached(@pile.folds[at].place)
      or (it.swelling == 0 and it.strain == 0 and it.lift == 0)
  }
  // Nothing stands in the way of a petal that has been flicked.
  claim every at, it in @petals {
    if it.was_flicked {
      it.swelling > 0 and every upper in @pile.covers[at] { @petals[upper].turn is not none }
    }
  }

spec fn came_free_in_order(first: Petal, second: Petal) -> Bool {
  later = second.turn else return true
  first.turn is some(earlier) and earlier < later
}

// This is what someone would see go wrong, put without the help of `room_under`: a petal that gets
// ahead of one that's over it, or rises by much before that one has leaned well out of its way.
pub proof fn never_pokes_through(bloom: Bloom, lower: Int, upper: Int) {
  require 0 <= lower < upper < bloom.petals.size and bloom.pile.covers[lower].has(upper)
  claim bloom.petals[lower].lift <= bloom.petals[upper].lift
  claim bloom.petals[lower].lift < 9 * degree or bloom.petals[upper].lift >= 120 * degree
}

// A flower opens layer by layer: a petal stays all but shut until every petal of the sheets round
// it has come free, and it comes free after all of them. This says nothing of what overlaps what.
pub proof fn opens_layer_by_layer(bloom: Bloom, inner: Int, outer: Int) {
  require 0 <= inner < bloom.petals.size and 0 <= outer < bloom.petals.size
  require bloom.pile.folds[outer].place.sheet < bloom.pile.folds[inner].place.sheet
  claim bloom.petals[inner].lift < 9 * degree or bloom.petals[outer].turn is not none
  claim came_free_in_order(bloom.petals[outer], bloom.petals[inner])
}

pub fn Bloom.new(design: Design) -> Bloom {
  claim result.pile.folds.map(it => it.place) == design.folding.order
  claim every place: layout.Place { not result.wetness.has_reached(place) }

  pile = Pile(design)
  petals = List.filled(pile.folds.size, Petal {})
  Bloom { paper: design.paper, wetness: Wetness(pile.sides), pile, petals }
}

// The page reads out a flower's secret once this is true, and a full pond may let it go.
pub fn Bloom.is_open(self) -> Bool {
  claim result == @petals.all(it => it.lift >= 120 * degree)

  @free_count == @petals.size
}

pub fn Bloom.is_limp(self) -> Bool { @sogginess == full }

pub fn Bloom.touch_water(edit self, at: Point, sheet: Level) {
  claim identical(self, Bloom { ..old self, wetness: @wetness })

  @wetness.touch(at, sheet)
}

// Floating does a flower no harm. It's water from above that makes it soggy.
pub fn Bloom.drench(edit self, amount: Amount) {
  claim identical(self, Bloom { ..old self, wetness: @wetness, sogginess: @sogginess })

  @sogginess = min(@sogginess + amount, full)
  @wetness.creep(amount / 4)
}

// Why a flick can't help a petal. `upper` is the position of one that's in its way.
pub type Hindrance = free | under(upper: Int) | dry

pub fn Bloom.hindrance(self, at: Int) -> Hindrance? {
  require 0 <= at < @petals.size

  // A flick helps just the petals that are shown as opening, and the reason that's given is true.
  claim (result is none) == (@stage(at) == :opening)
  claim match result {
    some(:free) => @petals[at].lift >= 120 * degree
    some(:under(upper)) => @pile.covers[at].has(upper) and @petals[upper].lift < 120 * degree
    some(:dry) => @petals[at].swelling == 0
    none => @is_ready(at)
  }

  if @petals[at].turn is not none { return :free }
  if @pile.covers[at].last_where(it => @petals[it].turn is none) is some(upper) {
    return :under(upper)
  }

  if @petals[at].swelling == 0 { :dry } else { none }
}

pub fn Bloom.flick(edit self, at: Int) {
  require 0 <= at < @petals.size
  claim @is_flick_of(old self, at)

  // One that can't help changes nothing, and nor does a second.
  claim if (old self).hindrance(at) is not none or (old @petals)[at].was_flicked {
    identical(self, old self)
  }

  if @hindrance(at) is none { @petals[at].was_flicked = true }
}

// A flick marks its petal if that's opening. It moves nothing at once, and brings no water.
pub spec fn Bloom.is_flick_of(self, before: Bloom, flicked: Int) -> Bool {
  identical((@pile, @paper, @wetness), (before.pile, before.paper, before.wetness))
    and (@sogginess, @free_count) == (before.sogginess, before.free_count)
    and every at, it in before.petals {
      is_marked = at == flicked and before.stage(at) == :opening
      @petals[at] == Petal { ..it, was_flicked: it.was_flicked or is_marked }
    }
}

pub fn Bloom.advance(edit self, step: TimeStep) {
  claim identical(@pile, old @pile)

  // Time alone brings no water from above, and none where there wasn't any.
  claim @sogginess == old @sogginess and @wetness.blots.size == old @wetness.blots.size

  // No petal ever closes again, and one that's wet and uncovered doesn't stop until it's free.
  claim every at, before in old @petals {
    before.lift <= @petals[at].lift
      and (if (old self).is_ready(at) { before.lift < @petals[at].lift })
  }

  claim every at, before in old @petals { @petals[at].keeps_its_flick(before, step) }

  @wetness.creep(step * @paper.pace / 16)

  // The top of the pile moves first. Otherwise, while a dunk lowers the place where petals rest, a
  // covered one would stay a step short of it, and then land late and bounce through those inside.
  for at in reverse 0..@petals.size { @advance_petal(at, step) }
}

pub spec fn Bloom.is_ready(self, at: Int) -> Bool {
  require 0 <= at < @petals.size

  @wetness.has_reached(@pile.folds[at].place)
    and @petals[at].turn is none
    and (every upper in @pile.covers[at] { @petals[upper].turn is not none })
}

fn Bloom.advance_petal(edit self, at: Int, step: TimeStep) {
  require 0 <= at < @petals.size
  claim identical(self, Bloom { ..old self, petals: @petals, free_count: @free_count })
  claim every other, before in old @petals { other == at or @petals[other] == before }
  claim @petals[at].lift >= (old @petals)[at].lift
  claim if (old self).is_ready(at) { @petals[at].lift > (old @petals)[at].lift }
  claim @petals[at].keeps_its_flick((old @petals)[at], step)

  place = @pile.folds[at].place
  if not @wetness.has_reached(place) { return }

  room = @room_for(at)
  rest = petal.resting_lift(place.sheet, @sogginess)
  edit it = @petals[at]
  it.swelling = it.swelling_after(step, @paper.pace)
  it.lift = max(it.lift, min(it.lift + it.swing(step, @sogginess), min(room, rest)))
  if room < free_lift { it.strain = min(it.strain + step * it.swelling / 3000, full) }
  if it.lift == rest or it.rested > 0 { it.rested += step }
  if it.lift >= free_lift and it.turn is none {
    it.turn = @free_count
    @free_count += 1
  }
}

fn Bloom.room_for(self, lower: Int) -> Lift {
  claim every upper in @pile.covers[lower] { result <= room_under(@petals[upper].lift) }
  claim result >= free_lift or any upper in @pile.covers[lower] { @petals[upper].lift < free_lift }

  var room: Lift = 180 * degree
  for upper in @pile.covers[lower] { room = min(room, room_under(@petals[upper].lift)) }
  room
}

// How far one petal has got. A whole flower is open once all of its petals are free.
pub type Stage = dry | straining | opening | free

pub fn Bloom.stage(self, at: Int) -> Stage {
  if @petals[at].turn is not none { return :free }
  if @petals[at].swelling == 0 { return :dry }
  if @room_for(at) < free_lift { :straining } else { :opening }
}

// The petals that are at a stage, numbered from 1 in their folding order.
pub fn Bloom.numbers_at(self, stage: Stage) -> List<Int> {
  List.filled_by(@petals.size, at => at + 1).filter(number => @stage(number - 1) == stage)
}

// The position of a petal that's lifting, or else of the topmost that has yet to.
pub fn Bloom.next_to_open(self) -> Int? {
  number = try (@numbers_at(:opening).last() else @numbers_at(:dry).last())
  number - 1
}

// The positions of the petals that are free, from the first that came free to the latest.
pub fn Bloom.free_order(self) -> List<Int> {
  free = List.filled_by(@petals.size, at => at).filter(at => @petals[at].turn is not none)
  free.sorted_by(at => @petals[at].turn else panic("it's free"))
}
