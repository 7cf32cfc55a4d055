// Taking a flower off the pond, by Keep or Lift out.
import widgets/dialog
import ../shelf/notices
import ../shelf/store
import ./scene

// Moves a flower to the shelf, or leaves it afloat if that refuses it.
pub fn keep(id: Int) {
  if ignore_presses.running { return }
  flower = scene.pond.flower(id) else return
  store.keep_from_pond(flower) catch why { return notices.say_refused(why) }
  take_off(id)
  notices.say_kept()
}

// A flower goes back to its place on the shelf, and is discarded if it has none.
pub action lift_out(id: Int) {
  skip if running

  if ignore_presses.running { return }
  flower = scene.pond.flower(id) else return
  has_place = store.put_back(flower) catch why { return notices.say_refused(why) }
  is_agreed = has_place
    or not flower.hides_message()
    or await dialog.confirm(
      "Lift out this flower?",
      detail: "It hasn’t opened yet, and isn’t on the shelf, so its message will be lost.",
      accept: "Lift it out",
      is_destructive: true,
    )

  if is_agreed { take_off(id) }
}

fn take_off(id: Int) {
  scene.lift_out(id)
  ignore_presses()
}

// Another flower comes to the close-up, and the second half of a double click shouldn't take it.
action ignore_presses() {
  restart if running

  await sleep(500ms)
}
