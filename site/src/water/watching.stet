// Which flower is in the close-up, and which has the caption.
import ../rules/floater { Floater }
import ./scene

var touched_last: Int? = none
var captioned_last: Int? = none

// The flower that's in the close-up.
pub live watched =
  scene.pond.flowers.first_where(it => it.id == @touched_last) else scene.pond.flowers.last()

// The open flower whose message is written out on the water. No other takes over when it goes.
pub live captioned = scene.pond.flowers.first_where(it => it.id == @captioned_last)

// Someone has touched this flower.
pub fn watch(id: Int) {
  @touched_last = id
  if scene.pond.flower(id) is some(flower) { offer_caption(flower) }
}

// A flower takes the caption only if it has a message to show.
pub fn offer_caption(flower: Floater) {
  if flower.shows_message() { @captioned_last = flower.id }
}

// Puts a flower that has just been floated in the close-up, and brings that and the pond into view.
pub fn turn_to(id: Int) {
  @touched_last = id

  // If the screen is too short for all of both, it's the foot of the close-up that's left out.
  Window.scroll_into_view("close-up")
  Window.scroll_into_view("water")
}
