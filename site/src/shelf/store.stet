// The shelf as the browser has it.
//
// Each flower is saved under a key of its own, so that two tabs which save at the same moment can't
// lose each other's flowers. The page shows only what has been read back, so it never shows a
// flower that a reload would lose.
import json { Json }
import page { StorageArea }
import storage
import ../rules/code
import ../rules/condition { Condition }
import ../rules/design { Design }
import ../rules/floater { Floater }
import ../rules/shelf { Kept, KeptId, Shelf }

// This area outlasts a browser that's killed.
const area = StorageArea.unsent
const prefix = "paper-lotuses.shelf/"

// `flower` is the text that a link would carry.
data Saved { id: KeptId, flower: Text, has_opened: Bool, came_as: Condition, since: Moment }
Saved is Json { is_saved = true }

pub type Refusal = full | unsaved

pub var shelf = read_shelf()

// The time that drying goes by. It stands still while all the flowers are dry.
pub var now = Clock.now()

live other_tabs = storage.watch(prefix, on.outside_change: _ = look_again())

task dry {
  run while @shelf.flowers.any(it => it.seconds_left(@now) > 0)

  loop {
    await sleep(100ms)
    @now = Clock.now()
  }
}

fn key_of(id: KeptId) -> Text { "{prefix}{id.turn}/{id.token}" }

fn read_shelf() -> Shelf {
  keys = Storage.keys(area).filter(it => it.starts_with(prefix))
  Shelf.oldest_first(keys.filter_map(it => read_kept(it)))
}

// What can't be read is left as it is, and takes no place.
fn read_kept(key: Str) -> Kept? {
  Saved { id, flower, has_opened, came_as, since } =
    try json.try_decode<Saved>(try Storage.get(area, key))
  if key != key_of(id) { return none }
  Kept { id, design: (try code.decode(flower)).folded_shut(), has_opened, came_as, since }
}

// Every change starts from this, since the tab may not yet have heard of another's.
fn look_again() -> Shelf {
  fresh = read_shelf()
  @shelf = fresh
  @now = Clock.now()
  fresh
}

fn save(fresh: Shelf, kept: Kept) {
  proved require fresh.allows(kept)

  Kept { id, design, has_opened, came_as, since } = kept
  saved = Saved { id, flower: code.encode(design), has_opened, came_as, since }
  if not Storage.set(area, key_of(id), json.encode(saved)) { fail Refusal.unsaved }
  _ = look_again()
}

pub fn throw_away(id: KeptId) {
  if not Storage.set(area, key_of(id), none) { fail Refusal.unsaved }
  _ = look_again()
}

// Puts a flower in the next place, shut and dry.
pub fn keep(design: Design) -> ignorable KeptId {
  fresh = look_again()
  kept = fresh.next_place(design, page.uuid(), @now) else fail Refusal.full
  save(fresh, kept)
  kept.id
}

// Returns none for a gift that's exactly like a kept flower, which isn't added again.
pub fn keep_gift(design: Design) -> KeptId? {
  if look_again().has_one_like(design) { none } else { keep(design) }
}

// Puts a flower from the pond in its own place, or else in the next, as wet as it is.
pub fn keep_from_pond(flower: Floater) {
  fresh = look_again()
  kept = fresh.get(flower.kept_as)
    else fresh.next_place(flower.design, page.uuid(), @now)
    else fail Refusal.full
  save(fresh, kept.back_from(flower.bloom, @now))
}

// Returns whether the flower has a place. This and `note_opening` do nothing for one that hasn't.
pub fn put_back(flower: Floater) -> Bool {
  fresh = look_again()
  kept = fresh.get(flower.kept_as) else return false
  save(fresh, kept.back_from(flower.bloom, @now))
  true
}

// All that's saved of a flower while it's afloat is that it has opened, so a reload finds it dry.
pub fn note_opening(flower: Floater) {
  fresh = look_again()
  if fresh.get(flower.kept_as) is some(kept) and not kept.has_opened {
    save(fresh, Kept { ..kept, has_opened: true })
  }
}

// A kept flower's design, if it's still there and is dry.
pub fn ready_to_float(id: KeptId) -> Design? {
  fresh = look_again()
  kept = try fresh.get(id)
  if kept.condition(@now) == :dry { kept.design } else { none }
}
