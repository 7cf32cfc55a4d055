// The flower that's being made, and what can be done to it.
import ../post
import ../rules/design { Design, SheetCount }
import ../rules/hands { Hands }
import ../rules/layout { Level, Place, Sides }
import ../rules/shapes { Shape }
import ../rules/supplies { Dye, Message, Paper, Secret }
import ../shelf/notices
import ../shelf/store { Refusal }
import ../water/floating
import ./saving

pub table Step | label: Str {
  cut          | "Cut"
  hide         | "Hide"
  fold         | "Fold"
}

live saved = saving.saved_flower(on.outside_change: take_up_saved())

// Every tab has the same flower on its table.
pub var draft = @saved.design
pub var step = first_step(@draft)

// Until this is true, the flower may be from before a crash, with a message that was since cleared.
pub var is_up_to_date = false

var picked_sheet: Level = 0

// The sheet that's being cut and colored.
pub live sheet: Level = min(@picked_sheet, @draft.folding.sheets - 1)

// Whether the last petal that was tried had to wait for an inner sheet.
pub var is_too_soon = false

// Why the shelf last refused the flower.
pub var refusal: Refusal? = none

// The flower lies open to be cut and drawn on, but remembers how it was folded.
pub live shown_order: List<Place> = if @step == :fold { @draft.folding.order } else { [] }

pub var hands = Hands(@shown_order)

// Every flower comes to the table through this, and its callers choose only the flower and the
// step. The step is what keeps a surprise: at Fold a shut flower is shut from its first frame, and
// at Cut or Hide it lies open with its secret showing.
fn put_on_table(design: Design, at: Step) {
  @draft = design
  go_to(at)
  settle_hands()
}

// The petals are at once where they belong, and aren't seen to move there.
fn settle_hands() { @hands = Hands(@shown_order) }

// The step at which the page starts.
fn first_step(design: Design) -> Step {
  if design.folding.is_shut() { :fold } else { :cut }
}

task recover_draft {
  if await @saved.recover() is some(design) { put_on_table(design, first_step(design)) }
  @is_up_to_date = true
}

task save_draft {
  run while @is_up_to_date
  restart on @draft

  // To save what came from another tab could undo a newer change there.
  if @draft != @saved.design { @saved.save(@draft) }
}

// Another tab has changed the flower. This one stays at its step, unless that would open a shut
// flower on a secret that nobody here has opened it to see.
fn take_up_saved() {
  design = @saved.design
  is_seen =
    @draft.folding.is_shut() and (@draft.secret, @draft.message) == (design.secret, design.message)
  put_on_table(design, if design.folding.is_shut() and not is_seen { :fold } else { @step })
}

task move_hands {
  run while not @hands.has_caught_up(@shown_order)

  var last_frame = await Window.next_frame()
  loop {
    now = await Window.next_frame()
    @hands.follow(@shown_order, min(now - last_frame, 250.0) / 1000.0)
    last_frame = now
  }
}

pub fn go_to(next: Step) {
  @step = next
  @is_too_soon = false
}

pub fn resize(sides: Sides, sheets: SheetCount) {
  @draft.resize(sides, sheets)

  // The hands may still be holding petals that have now gone.
  settle_hands()
}

pub fn pick_sheet(level: Level) { @picked_sheet = level }

pub fn dye_sheet(dye: Dye) { @draft.sheets[@sheet].dye = dye }

pub fn cut_sheet(shape: Shape) { @draft.cut_sheet(@sheet, shape) }

pub fn pick_paper(paper: Paper) { @draft.paper = paper }

pub fn hide(secret: Secret) { @draft.secret = secret }

pub fn write(text: Str) {
  // The field has the same limit, but an input method can run past it while it's composing.
  @draft.message = Message.of(text) else return
  @draft.secret = :message
}

pub fn press_petal(place: Place) {
  if @step == :cut {
    @picked_sheet = place.sheet
    @draft.cut_to_next_shape(place)
    return
  }

  @step = :fold
  if @draft.folding.order.has(place) { return }
  @is_too_soon = not @draft.folding.fold(place)
}

pub fn fold_the_rest() {
  @is_too_soon = false
  @draft.folding.fold_the_rest()
}

pub fn unfold_to(kept: Int) {
  @is_too_soon = false
  @draft.folding.unfold_to(max(kept, 0))
}

// Send it doesn't wait for the hands, since the sender may leave the table at any moment.
pub fn send() {
  put_on_table(@draft.folded_shut(), :fold)
  post.send(@draft)
}

pub type Destination = pond | shelf

// Finishes the folding, and carries the flower off if there's room for it.
pub action carry_to(destination: Destination) {
  skip if running

  @refusal = none
  go_to(:fold)
  fold_the_rest()
  while not @hands.has_caught_up(@shown_order) { _ = await Window.next_frame() }

  // Someone who opens it again meanwhile has changed their mind.
  if @step != :fold or not @draft.folding.is_shut() { return }
  is_taken = if destination == :pond { floating.float(@draft) } else { keep() }
  if not is_taken { return }
  start_another()

  // The second half of a double click shouldn't carry off the next flower.
  await sleep(600ms)
}

fn keep() -> Bool {
  store.keep(@draft) catch why {
    @refusal = why
    return false
  }

  notices.say_kept()
  true
}

// The next flower is cut like the last, but mustn't give away its message.
fn start_another() {
  secret = if @draft.secret == :message { Secret.sun } else { @draft.secret }
  put_on_table(Design { ..@draft.unfolded(), secret, message: "" }, :cut)
}

// Whether there's anything to lose by putting another flower on the table. This doesn't go by
// `Design.has_message`, since a message that was put aside for a picture would be lost too.
pub fn has_work() -> Bool {
  not @draft.message.is_blank() or not @draft.folding.order.is_empty()
}

// Replaces the table's flower with an unfolded copy of this one.
pub fn refold(design: Design) {
  put_on_table(design.unfolded(), :fold)
  @refusal = none
  show_table()
}

pub fn show_table() {
  Window.focus("table")
  Window.scroll_to("table")
}

pub fn forget_refusal() { @refusal = none }
