// Says whether a flower was kept, and if not, why.
import widgets/toasts
import ./store { Refusal }

table words_for(refusal: Refusal) -> Str {
  :full    => "The shelf is full. Throw a flower away first."
  :unsaved => "It couldn’t be saved in this browser."
}

pub fn say_kept() {
  toasts.show("Kept on the shelf.", kind: :success, duration: 3s)
}

// This is for the pond, where there's no room beside the buttons.
pub fn say_refused(why: Refusal) { warn(words_for(why)) }

pub fn say_gift_not_kept(why: Refusal) { warn("This gift wasn’t kept. {words_for(why)}") }

// This is for what a kept flower does by itself, when it opens or makes way.
pub fn say_out_of_date() { warn("A change to the shelf couldn’t be saved.") }

fn warn(text: Str) { toasts.show(text, kind: :warning, duration: 10s) }

// This goes beside the button that was pressed. One for a full shelf lasts until there's room.
pub view ShelfRefusal(refusal: Refusal?, on.forget) {
  task forget {
    run while refusal == :full and not store.shelf.is_full()

    on.forget()
  }

  if refusal is some(why) { <p role="alert">{words_for(why)}</p> }
}
