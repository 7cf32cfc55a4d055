// The pond: its flowers, its ripples, and how they push each other about. Its middle is the origin.
import ./design { Design }
import ./floater { Floater }
import ./petal { TimeStep }
import ./plane { Point, heading, point, within }
import ./shelf { KeptId }

pub const most_flowers = 6

const most_ripples = 30
const ripple_speed = 300.0
const ripple_seconds = 2.2

// Drops fly this far from a splash.
const splash_reach = 300.0

// A flower's middle keeps this far from the tools. That allows for the longest petal, drawn at its
// height above the water, and for some jostling.
const tools_clearance = 360.0

// What makes a ripple. A `tap` is a press on bare water, and a `trail` is left by a moving finger.
pub table RippleCause | start_radius: F64 | strength: F64 {
  splash              | 10.0              | 1.0
  dunk                | 120.0             | 0.9
  landing             | 110.0             | 0.8
  lifting_out         | 90.0              | 0.6
  tap                 | 10.0              | 0.55
  trail               | 10.0              | 0.4
  petal_down          | 40.0              | 0.35
}

pub data Ripple { key id: Int, center: Point, cause: RippleCause, age: F64 = 0.0 }

pub fn Ripple.radius(self) -> F64 { @cause.start_radius + ripple_speed * @age }

pub fn Ripple.vigor(self) -> F64 {
  @cause.strength * max(1.0 - @age / ripple_seconds, 0.0).powi(2)
}

// `reach` is how far it is from the middle to the right bank and to the near one. `covered` is the
// width of the strip along the far bank that's under the tools.
pub data Pond {
  reach: Point,
  covered: F64 = 0.0,
  flowers: List<Floater> = [],
  ripples: List<Ripple> = [],
  seconds: F64 = 0.0,
  next_id: Int = 0,
}

pub fn Pond.flower(self, id: Int) -> edit Floater? { @flowers.first_where(it => it.id == id) }

// Whether there's a place for another flower, or an open one that could give up its own.
pub fn Pond.has_room(self) -> Bool {
  @flowers.size < most_flowers or @flowers.any(it => it.bloom.is_open())
}

// The id of a flower that has just been set down, and any that left to make room for it.
pub data Arrival { id: Int, made_way: Floater? }

// Sets a flower down where there's most room. In a full pond, it replaces an open one, or else is
// refused.
pub fn Pond.float(edit self, design: Design, low_side: F64) -> Arrival? {
  claim if old @flowers.size <= most_flowers { @flowers.size <= most_flowers }
  claim (result is none)
    == (old @flowers.size >= most_flowers and every it in old @flowers { not it.bloom.is_open() })
  claim if result is some(arrival) {
    @flowers.last() is some(newest)
      and identical(newest, Floater(arrival.id, design, newest.position, low_side))
  } else {
    identical(self, old self)
  }

  // A flower leaves only a full pond, and never before it has opened.
  claim every it in old @flowers {
    (any kept in @flowers { identical(kept, it) })
      or (old @flowers.size >= most_flowers and it.bloom.is_open())
  }

  // At most one leaves, and the rest stay as they were.
  claim @flowers.size >= old @flowers.size
  claim every at, it in @flowers[..@flowers.size - 1] {
    identical(it, (old @flowers)[at]) or identical(it, (old @flowers)[at + 1])
  }

  if not @has_room() { return none }
  made_way: Floater? = if @flowers.size >= most_flowers {
    @lift_out_at(@first_to_go())
  } else {
    none
  }

  id = @new_id()
  @flowers.push(Floater(id, design, @clearest_spot(), low_side))
  Arrival { id, made_way }
}

// Of the open flowers, the oldest limp one goes first, or else the oldest.
fn Pond.first_to_go(self) -> Int {
  @flowers.find_where(it => it.bloom.is_open() and it.bloom.is_limp())
    else @flowers.find_where(it => it.bloom.is_open())
    else panic("a full pond has room only if a flower is open")
}

pub fn Pond.lift_out(edit self, id: Int) {
  if @flowers.find_where(it => it.id == id) is some(at) { _ = @lift_out_at(at) }
}

fn Pond.lift_out_at(edit self, at: Int) -> Floater {
  flower = @flowers.remove(at)
  @ripple(flower.position, :lifting_out)
  flower
}

// The flowers go without a ripple, as if they had never been there.
pub fn Pond.clear(edit self) { @flowers.clear() }

// Notes which place on the shelf is a flower's own.
pub fn Pond.give_place(edit self, id: Int, place: KeptId) {
  if edit @flower(id) is some(flower) { flower.kept_as = place }
}

// The flowers keep their places between the banks.
pub fn Pond.resize(edit self, reach: Point, covered: F64) {
  for edit flower in @flowers { flower.position = flower.position.times(reach.over(@reach)) }
  @reach = reach
  @covered = covered
}

// The least y at which a flower's middle can rest, clear of the tools.
fn Pond.farthest_rest(self) -> F64 { @covered + tools_clearance - @reach.y }

fn Pond.new_id(edit self) -> Int {
  @next_id += 1
  @next_id
}

// Of the spots that have room for an open flower, this prefers those near the middle, and on the
// viewer's side of it.
fn Pond.clearest_spot(self) -> Point {
  inner = (@reach - 300.0).max(point(0.0, 0.0))
  spots = List.filled_by(49, i => {
    spot = point(F64(i % 7 - 3), F64(i / 7 - 3)).times(inner) / 3.0
    point(spot.x, max(spot.y, @farthest_rest()))
  })

  spots.min_by(spot => {
    gap = @flowers.map(it => (it.position - spot).length()).min() else 600.0
    (spot.length() - spot.y / 2.0) / 10.0 - min(gap, 600.0)
  }) else panic("there are always spots")
}

// The flower that a finger at this spot would touch. That's the one whose paper is drawn there, or
// else one that's close by.
pub fn Pond.flower_at(self, at: Point, drawn: Int?) -> read Floater? {
  if @flowers.first_where(it => it.id == drawn) is some(flower) { return flower }
  nearest = try @flowers.min_by(it => (it.position - at).length() / it.radius())
  if (nearest.position - at).length() < nearest.radius() + 25.0 { nearest } else { none }
}

pub fn Pond.ripple(edit self, center: Point, cause: RippleCause) {
  if @ripples.size >= most_ripples { _ = @ripples.remove(0) }
  id = @new_id()
  @ripples.push(Ripple { id, center, cause })
}

pub fn Pond.splash(edit self, at: Point) {
  @ripple(at, :splash)
  for edit flower in @flowers {
    gap = max((flower.position - at).length() - flower.radius(), 0.0)
    if gap < splash_reach { flower.sprinkle(at, 1.0 - gap / splash_reach) }
  }
}

pub fn Pond.dunk(edit self, id: Int) {
  edit flower = @flower(id) else return
  (center, was_up) = (flower.position, flower.has_landed and flower.dunk_left <= 0)
  flower.dunk()
  if was_up { @ripple(center, :dunk) }
}

pub fn Pond.flick(edit self, id: Int, at: Int) {
  // It reaches that flower's petal and nothing else: no other flower, and not the water.
  claim identical(self, Pond { ..old self, flowers: @flowers })
  claim @flowers.size == old @flowers.size
  claim every nth, before in old @flowers {
    after = @flowers[nth]
    if (old @flowers).find_where(it => it.id == id) == nth {
      identical(after, Floater { ..before, bloom: after.bloom })
        and after.bloom.is_flick_of(before.bloom, at)
    } else {
      identical(after, before)
    }
  }

  if edit @flower(id) is some(flower) { flower.bloom.flick(at) }
}

pub fn Pond.advance(edit self, step: TimeStep) {
  claim @flowers.size == old @flowers.size
  claim every at, flower in @flowers { flower.follows((old @flowers)[at], step) }

  seconds = F64(step) / 1000.0
  @seconds += seconds
  for edit ripple in @ripples { ripple.age += seconds }
  @ripples.retain(it => it.age < ripple_seconds)
  @draw_together(seconds)
  spec before = @flowers
  for at in 0..@flowers.size {
    // The flowers before `at` have taken their step, and the rest have only been pushed about.
    invariant every done in 0..at { @flowers[done].follows(before[done], step) }
    invariant every left in at..before.size { has_only_drifted(before[left], @flowers[left]) }

    @advance_flower(at, step)
    @ride_the_water(at, seconds)
  }
}

spec fn has_only_drifted(before: Floater, after: Floater) -> Bool {
  identical(after.bloom, before.bloom)
    and (after.id, after.has_landed, after.dunk_left)
      == (before.id, before.has_landed, before.dunk_left)
}

spec fn have_only_drifted(before: [Floater], after: [Floater]) -> Bool {
  after.size == before.size and every at, it in before { has_only_drifted(it, after[at]) }
}

// A flower makes a ripple when it lands, and a smaller one as each outer petal flops down.
fn Pond.advance_flower(edit self, at: Int, step: TimeStep) {
  claim identical(@flowers, (old @flowers).with_item_at(at, @flowers[at]))
  claim @flowers[at].follows((old @flowers)[at], step)

  had_landed = @flowers[at].has_landed
  @flowers[at].advance(step)
  center = @flowers[at].position
  if @flowers[at].has_landed and not had_landed { @ripple(center, :landing) }
  for direction in @flowers[at].petals_just_down(step) {
    @ripple(center + direction * 200.0, :petal_down)
  }
}

// Things that float dent the water, and slide into each other's dents until they touch.
fn Pond.draw_together(edit self, seconds: F64) {
  claim have_only_drifted(old @flowers, @flowers)

  radii = @flowers.map(it => it.radius())
  for a in 0..@flowers.size {
    for b in 0..a {
      between = @flowers[b].position - @flowers[a].position
      toward = between.normalize() else point(1.0, 0.0)
      gap = between.length() - radii[a] - radii[b]
      closing = (@flowers[a].velocity - @flowers[b].velocity).dot(toward)
      pull = if gap > 0.0 {
        22.0 / (1.0 + gap / 250.0)
      } else {
        gap * 14.0 - max(closing, 0.0) * 2.0
      }

      @flowers[a].push(toward * (pull * seconds))
      @flowers[b].push(toward * (-pull * seconds))
    }
  }
}

// A breeze, the ripples, the banks and the tools.
fn Pond.ride_the_water(edit self, at: Int, seconds: F64) {
  claim have_only_drifted(old @flowers, @flowers)

  too_far = @farthest_rest() - @flowers[at].position.y
  edit flower = @flowers[at]
  breeze = heading(@seconds * 0.11 + F64(flower.id) * 2.4) * 7.0 - flower.position * 0.008
  flower.push(breeze * seconds, at: point(0.0, 150.0))

  for ripple in @ripples {
    away = flower.position - ripple.center
    crest = max(1.0 - (away.length() - ripple.radius()).abs() / 90.0, 0.0) * ripple.vigor()
    flower.push(away.normalize_or_zero() * (crest * 1000.0 * seconds))
    flower.rise_speed += crest * 520.0 * seconds
  }

  // A flower can be pushed under the tools, and eases out again once it's left alone.
  if too_far > 0.0 {
    current = (too_far * 14.0 - flower.velocity.y * 6.0) * flower.calm().powi(2)
    flower.push(point(0.0, current * seconds))
  }

  room = (@reach - flower.radius()).max(point(0.0, 0.0))
  flower.push((within(flower.position, room) - flower.position) * (14.0 * seconds))
  flower.position = within(flower.position, @reach)
}
