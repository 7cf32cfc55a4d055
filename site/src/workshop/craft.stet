// The flower that's being made, and what can be done to it.
import ../rules/design { Design }
import ../rules/hands { Hands }
import ../rules/layout { Place }

pub var draft = Design()
pub var hands = Hands()

// Whether the last petal that was tried had to wait for an inner sheet.
pub var is_too_soon = false

pub live shown_order = @draft.folding.order

task move_hands {
  run while not @hands.has_caught_up(@shown_order)

  var last_frame = await Window.next_frame()
  loop {
    now = await Window.next_frame()
    @hands.follow(@shown_order, min(now - last_frame, 50.0) / 1000.0)
    last_frame = now
  }
}

pub fn fold(place: Place) {
  if @draft.folding.order.has(place) { return }
  @is_too_soon = not @draft.folding.fold(place)
}

pub fn fold_the_rest() {
  @is_too_soon = false
  @draft.folding.fold_the_rest()
}

pub fn unfold_to(kept: Int) {
  @is_too_soon = false
  @draft.folding.unfold_to(max(kept, 0))
}
