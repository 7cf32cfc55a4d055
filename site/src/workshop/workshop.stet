// The craft table, where a flower is cut, given its secret and folded.
import icons { Icon }
import ../words
import ./craft
import ./mat { Mat }

pub view Workshop() {
  <section class="workshop" aria-label="Craft table">
    <div class="mat"><Mat/></div>
    <div class="choices"><FoldStep/></div>
  </section>
}

view FoldStep() {
  live folding = craft.draft.folding
  live folded = @folding.order.size

  <p class="advice" class.refusal={craft.is_too_soon} role="status">{fold_advice()}</p>
  <label class="tally">
    <span>"{@folded} of {@folding.petal_count()} folded"</span>
    <progress value={@folded} max={@folding.petal_count()}></progress>
  </label>
  <div class="folds">
    <button disabled={@folded == 0} on.click={craft.unfold_to(@folded - 1)}>
      <Icon name={icons.undo_2}/>"Unfold one"
    </button>
    <button disabled={@folded == 0} on.click={craft.unfold_to(0)}>"Unfold all"</button>
    <button disabled={@folding.is_shut()} on.click={craft.fold_the_rest()}>"Fold the rest"</button>
  </div>
}

fn fold_advice() -> Text {
  folding = craft.draft.folding
  sheet = words.sheet_name(folding.sheet_in_hand(), folding.sheets)
  if folding.is_shut() {
    return "All tucked in. Can you guess which petal will open first?"
  }

  if craft.is_too_soon {
    return "Fold the {sheet} petals first. They’re lying across that crease."
  }

  petals = if folding.sheets == 1 { "petals" } else { "{sheet} petals" }
  "Tap the {petals} to fold them in, in any order you like."
}
