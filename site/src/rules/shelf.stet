// The flowers that have been kept, and how they dry.
//
// The claims here have their own numbers, and don't use `most_kept`, `free_lift` or the table of
// conditions. That way a slip in one of those fails the proof, where otherwise it would move the
// claim along with the code. The shelf has 12 places, 120_000 is the 120° at which a petal is free,
// in thousandths of a degree, and the times to dry are in milliseconds.
import json { Json }
import ./bloom { Bloom }
import ./camera { Camera }
import ./code
import ./condition { Condition }
import ./design { Design }
import ./painting
import ./pose { Pose }

pub const most_kept = 12

// `turn` puts the flowers in order. A turn can come round again once its flower has been thrown
// away, and two tabs can take the same one at once, so there's a random `token` too.
pub data KeptId { turn: Int, token: Text }
pub KeptId is Json

// `came_as` is how wet it was when it was last put on the shelf, at the moment `since`.
pub data Kept {
  key id: KeptId,
  design: Design,
  has_opened: Bool = false,
  came_as: Condition = :dry,
  since: Moment,
}

pub data Shelf { flowers: List<Kept> }

pub fn Shelf.oldest_first(flowers: [Kept]) -> Shelf {
  claim is_permutation(result.flowers, flowers)
  claim every at in 1..result.flowers.size {
    result.flowers[at - 1].id.turn <= result.flowers[at].id.turn
  }

  Shelf { flowers: flowers.sorted_by(it => it.id.turn) }
}

pub fn Shelf.get(self, id: KeptId?) -> read Kept? { @flowers.first_where(it => it.id == id) }

pub fn Shelf.is_full(self) -> Bool { @flowers.size >= most_kept }

// What may be saved. A flower that's there stays the same flower, and stays open if it was. A new
// one needs room, and goes after all the others.
pub spec fn Shelf.allows(self, kept: Kept) -> Bool {
  if @flowers.first_where(it => it.id == kept.id) is some(was) {
    identical(kept.design, was.design) and (kept.has_opened or not was.has_opened)
  } else {
    @flowers.size < 12 and every it in @flowers { it.id.turn < kept.id.turn }
  }
}

// Two flowers are exactly alike if they'd be sent by the same link.
pub fn Shelf.has_one_like(self, design: Design) -> Bool {
  link = code.encode(design.folded_shut())
  @flowers.any(it => code.encode(it.design) == link)
}

// A flower as it would lie in the next place, shut and dry, or none if the shelf is full.
pub fn Shelf.next_place(self, design: Design, token: Str, now: Moment) -> Kept? {
  claim (result is none) == (@flowers.size >= 12)
  claim if result is some(kept) {
    kept.design == design.folded_shut()
      and not kept.has_opened
      and kept.came_as == :dry
      and every it in @flowers { it.id.turn < kept.id.turn }
  }

  if @is_full() { return none }
  turn = (@flowers.map(it => it.id.turn).max() else 0) + 1
  Kept { id: KeptId { turn, token }, design: design.folded_shut(), since: now }
}

// The flower as it lies on the shelf, once it's been taken off the water.
pub fn Kept.back_from(self, bloom: Bloom, now: Moment) -> Kept {
  claim result.id == @id and identical(result.design, @design)
  claim result.has_opened == (@has_opened or bloom.petals.all(it => it.lift >= 120_000))
  claim result.came_as == condition.of(bloom) and result.since == now

  Kept {
    ..self,
    has_opened: @has_opened or bloom.is_open(),
    came_as: condition.of(bloom),
    since: now,
  }
}

// This is rounded up, so it's 0 only once the flower is dry.
pub fn Kept.seconds_left(self, now: Moment) -> Int {
  spec passed = now.ms() - @since.ms()
  spec needed = match @came_as {
    :dry => 0
    :damp => 10_000
    :wet => 20_000
    :soggy => 30_000
    :limp => 40_000
  }

  claim if 0 <= passed < needed { (result - 1) * 1000 < needed - passed <= result * 1000 }
  claim if passed >= needed { result == 0 }

  // A clock that has been set back doesn't keep anyone waiting for long.
  claim 0 <= result <= 40
  claim if passed <= -needed { result == 0 }

  max(@came_as.seconds_to_dry - (now.ms() - @since.ms()).abs() / 1000, 0)
}

pub fn Kept.condition(self, now: Moment) -> Condition {
  claim (result == :dry) == (@seconds_left(now) == 0)
  claim result == :dry or result == @came_as

  if @seconds_left(now) > 0 { @came_as } else { :dry }
}

// How much the water that's left darkens the paper, from 0 to 1.
pub fn Kept.stain(self, now: Moment) -> F64 {
  left = @seconds_left(now)
  if left == 0 { 0.0 } else { @came_as.stain * (F64(left) / F64(@came_as.seconds_to_dry)) }
}

pub fn Kept.poses(self) -> List<Pose> {
  if @has_opened { pose.open_poses(@design) } else { pose.shut_poses(@design) }
}

// What's written out beside the flower, when it's shown large.
pub fn Kept.message(self) -> Text? {
  claim @has_opened or result is none

  if @has_opened and @design.has_message() { @design.message } else { none }
}

// Nobody can see into a flower on the shelf unless it has finished opening.
pub proof fn keeps_its_secret_on_the_shelf(kept: Kept, camera: Camera) {
  require not kept.has_opened

  spec folding = kept.design.folding
  claim not painting.back_to_front(camera, folding.sides, folding.sheets, kept.poses()).has(:secret)
}
