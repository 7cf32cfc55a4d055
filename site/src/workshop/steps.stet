// The controls for each step of making a flower.
import icons { Icon }
import ../drawing/paths
import ../drawing/secrets { SecretDrawing }
import ../rules/design { SheetCount }
import ../rules/layout { Level, Sides }
import ../rules/plane { point }
import ../rules/shapes { Shape }
import ../rules/supplies { Dye, Paper, Secret, longest_message }
import ../words
import ./choice { Choice }
import ./craft

const side_counts: List<Sides> = [5, 6, 7, 8]
const sheet_counts: List<SheetCount> = [1, 2, 3]
const levels: List<Level> = [0, 1, 2]

pub view CutStep() {
  live folding = craft.draft.folding
  live dye = craft.draft.sheets[craft.sheet].dye

  <div class="line">
    <div class="count">
      <span>"Petals"</span>
      <Choice
        class="segmented"
        label="Petals"
        options={side_counts}
        chosen={@folding.sides}
        name={count => "{count} petals"}
        on.choose={craft.resize(value, @folding.sheets)}
      >
        view face(count) { "{count}" }
      </Choice>
    </div>
    <div class="count end">
      <span>"Layers"</span>
      <Choice
        class="segmented"
        label="Layers"
        options={sheet_counts}
        chosen={@folding.sheets}
        name={count => count.with_noun("layer", "layers")}
        on.choose={craft.resize(@folding.sides, value)}
      >
        view face(count) { "{count}" }
      </Choice>
    </div>
  </div>
  <div class="sheet">
    <div class="line">
      <Choice
        class="segmented"
        label="Layer to cut and color"
        options={levels[..@folding.sheets]}
        chosen={craft.sheet}
        name={sheet => "{words.sheet_name(sheet, craft.draft.folding.sheets)} layer"}
        on.choose={craft.pick_sheet(value)}
      >
        view face(sheet) { {words.sheet_name(sheet, @folding.sheets)} }
      </Choice>
      <Choice
        class="swatches end"
        label="Color"
        options={Dye.all}
        chosen={@dye}
        name={dye => dye.label}
        on.choose={craft.dye_sheet(value)}
      >
        view face(option) { <span style.background-color={option.deep}></span> }
      </Choice>
    </div>
    <Choice
      class="tiles"
      label="Shape"
      options={Shape.all}
      chosen={craft.draft.common_shape(craft.sheet)}
      name={shape => shape.label}
      on.choose={craft.cut_sheet(value)}
    >
      view face(shape) { <ShapeIcon shape={shape} dye={@dye}/> {shape.label} }
    </Choice>
  </div>
  <div class="line">
    <span>"Paper"</span>
    <Choice
      class="segmented papers"
      label="Paper"
      options={Paper.all}
      chosen={craft.draft.paper}
      name={paper => "{paper.label}, {paper.remark}"}
      on.choose={craft.pick_paper(value)}
    >
      view face(paper) { {paper.label} <small>{paper.remark}</small> }
    </Choice>
  </div>
}

view ShapeIcon(shape: Shape, dye: Dye) {
  live outline = shape.outline().map(it => point(it.x * 50.0, it.y * -100.0))

  <svg viewBox="-95 -184 190 190" aria-hidden="true">
    <path d={paths.polygon(@outline)} fill={dye.deep} stroke={dye.ink} stroke-width="6"/>
  </svg>
}

pub view HideStep() {
  <Choice
    class="tiles secrets"
    label="What to hide"
    options={Secret.all}
    chosen={craft.draft.secret}
    name={secret => secret.label}
    on.choose={craft.hide(value)}
  >
    view face(secret) {
      <svg viewBox="-100 -100 200 200" aria-hidden="true">
        <SecretDrawing secret={secret} message="Hello!"/>
      </svg>
      {secret.label}
    }
  </Choice>
  <label>
    "Your message"
    <input
      value={craft.draft.message}
      maxlength={longest_message}
      placeholder="You are my sunshine"
      autocomplete="off"
      on.input={craft.write(value)}
    />
  </label>
}

pub view FoldStep() {
  live folding = craft.draft.folding
  live folded = @folding.order.size

  <p class="advice" class.refusal={craft.is_too_soon} role="status">{fold_advice()}</p>
  <label class="tally">
    <span>"{@folded} of {@folding.petal_count()} folded"</span>
    <progress value={@folded} max={@folding.petal_count()}></progress>
  </label>
  <div class="folds">
    <button disabled={@folded == 0} on.click={craft.unfold_to(@folded - 1)}>
      <Icon name={icons.undo_2}/>"Unfold one"
    </button>
    <button disabled={@folded == 0} on.click={craft.unfold_to(0)}>"Unfold all"</button>
    <button disabled={@folding.is_shut()} on.click={craft.fold_the_rest()}>"Fold the rest"</button>
  </div>
}

fn fold_advice() -> Text {
  folding = craft.draft.folding
  sheet = words.sheet_name(folding.sheet_in_hand(), folding.sheets)
  if folding.is_shut() {
    return "All tucked in. Can you guess which petal will open first?"
  }

  if craft.is_too_soon {
    return "Fold the {sheet} petals first. They’re lying across that crease."
  }

  petals = if folding.sheets == 1 { "petals" } else { "{sheet} petals" }
  "Tap the {petals} to fold them in, in any order you like."
}
