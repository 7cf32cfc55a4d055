// Setting a flower on the water, from the table, the shelf or a link.
import ../rules/design { Design }
import ../rules/pond { Arrival }
import ../rules/shelf { KeptId }
import ../shelf/notices
import ../shelf/store
import ./scene
import ./watching

var has_floated_any = false
var was_refused = false

// This lasts from when a flower is refused until there's room for it.
pub live is_refusing = @was_refused and not scene.pond.has_room()

// Returns false if the pond has no room.
pub fn float(design: Design) -> Bool { set_down(design) is not none }

// Returns false if the flower isn't dry on the shelf, or the pond has no room.
pub fn float_kept(place: KeptId) -> Bool {
  design = store.ready_to_float(place) else return false
  if scene.kept_afloat.has(place) { return false }
  id = set_down(design) else return false
  scene.give_place(id, place)
  true
}

// A gift has the pond to itself, if all that's there is the examples. It floats whether or not the
// shelf has a place for it. Returns false if the pond has no room.
pub fn float_gift(design: Design) -> Bool {
  if not @has_floated_any { scene.clear() }
  id = set_down(design) else return false
  kept_as = store.keep_gift(design) catch why {
    notices.say_gift_not_kept(why)
    none
  }

  if kept_as is some(place) { scene.give_place(id, place) }
  true
}

// Returns the flower's id on the pond, or none if there's no room.
fn set_down(design: Design) -> Int? {
  arrival = scene.float(design)
  @was_refused = arrival is none
  Arrival { id, made_way } = try arrival
  if made_way is some(flower) {
    _ = store.put_back(flower) catch _ { notices.say_out_of_date() }
  }

  @has_floated_any = true
  watching.turn_to(id)
  id
}
