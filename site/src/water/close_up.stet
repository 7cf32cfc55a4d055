// A close look at one flower: its sheets laid flat, so that the water can be seen creeping through
// them and their petals can be flicked, and the order in which those have come free.
import icons { Icon }
import ../drawing/paper { Stain }
import ../drawing/paths
import ../post
import ../rules/bloom { Stage }
import ../rules/condition
import ../rules/floater { Floater }
import ../rules/layout { Level, Sides }
import ../rules/pile { Fold, Pile }
import ../rules/plane { point }
import ../words
import ./afloat { damp_of }
import ./scene

// Why the last press on a petal couldn't help.
data Excuse { flower_id: Int, text: Text }

var excuse: Excuse? = none

fn press_petal(flower: Floater, at: Int) {
  if flower.bloom.petals[at].is_mid_flick() { return }
  match scene.flick(flower.id, at) {
    some(why) => show_excuse(Excuse { flower_id: flower.id, text: words.why_no_flick(at, why) })
    none => @excuse = none
  }
}

action show_excuse(latest: Excuse) {
  restart if running

  @excuse = latest
  await sleep(2s)
  @excuse = none
}

pub view CloseUp() {
  <section class="close-up" aria-label="Close-up" tabindex="-1">
    if scene.watched is some(flower) {
      <div class="sheets">
        for sheet in 0..flower.design.folding.sheets { <FlatSheet flower={flower} sheet={sheet}/> }
      </div>
      <Report flower={flower}/>
    } else {
      <p class="news">"The pond is empty. Fold a flower, and float it."</p>
    }
  </section>
}

view Report(flower: Floater) {
  live bloom = flower.bloom

  <div class="report">
    <header>
      <div class="name">
        <h2>{words.flower_name(flower.design)}</h2>
        <span class="sogginess">{condition.of(@bloom).name}</span>
      </div>
      <button class="ghost small keep" on.click={scene.keep(flower.id)}>
        <Icon name={icons.bookmark}/>"Keep"
      </button>
      <button class="ghost small" aria-label="Send a copy" on.click={post.send(flower.design)}>
        <Icon name={icons.send}/><span>"Send"</span>
      </button>
      <button class="ghost small" aria-label="Lift out" on.click={scene.lift_out(flower.id)}>
        <Icon name={icons.arrow_up_from_line}/><span>"Lift out"</span>
      </button>
    </header>
    // While the petals are moving, the news changes too often to be read aloud.
    <p class="news" aria-live={if @bloom.is_open() { "polite" } else { "off" }}>
      {words.news(flower)}
    </p>
    <Hint flower_id={flower.id}/>
    <div class="order">
      <span id="came-free">
        if @bloom.free_count == 0 { "None has come free yet" } else { "Came free" }
      </span>
      <ol aria-labelledby="came-free">
        for at in @bloom.free_order() { <li>"{at + 1}"</li> }
      </ol>
    </div>
    <p class="legend">
      <span>"1 = folded first"</span>
      <span><i class="wet"></i>"wet"</span>
      <span><i class="straining"></i>"straining"</span>
      <span><i class="opening"></i>"opening"</span>
      <span><i class="open"></i>"free"</span>
    </p>
  </div>
}

// An excuse takes the hint's line, so that nothing moves and the news stays.
view Hint(flower_id: Int) {
  live text = if @excuse is some(it) and it.flower_id == flower_id { it.text } else { "" }

  <p class="flicking">
    <span class="excuse" role="status">{@text}</span>
    if @text.is_empty() {
      <span class="flick-hint">"Press a petal to flick it open"</span>
    }
  </p>
}

view FlatSheet(flower: Floater, sheet: Level) {
  live pile = flower.bloom.pile
  live name = words.sheet_name(sheet, flower.design.folding.sheets)
  live reach = layout.base_radius(sheet) * 2.8
  live outline = outline_of(@pile, sheet)

  <svg
    viewBox="{-@reach} {-@reach} {2.0 * @reach} {2.0 * @reach}"
    preserveAspectRatio="xMidYMin"
    role="group"
    aria-label="The {@name} layer, laid flat"
  >
    <path class="paper" d={@outline} stroke={flower.design.sheets[sheet].dye.ink}/>
    <Stain class="water" outline={@outline} damp={damp_of(flower)} sheet={sheet}/>
    for at, fold in @pile.folds if fold.place.sheet == sheet key at {
      <Marker
        sides={@pile.sides}
        fold={fold}
        number={at + 1}
        stage={flower.bloom.stage(at)}
        on.press={press_petal(flower, at)}
      />
    }
  </svg>
}

fn outline_of(pile: Pile, sheet: Level) -> Text {
  folds = pile.folds.filter(it => it.place.sheet == sheet)
  petals =
    folds.map(it => paths.polygon(layout.crease(pile.sides, it.place).open_outline(it.shape)))
  "{paths.polygon(layout.base_outline(pile.sides, sheet))} {petals.join(" ")}"
}

view Marker(sides: Sides, fold: Fold, number: Int, stage: Stage, on.press) {
  live crease = layout.crease(sides, fold.place)
  live middle = @crease.locate(point(0.0, 0.68))
  live outline = paths.polygon(@crease.open_outline(fold.shape))

  <g
    class="marker {stage.name}"
    role="button"
    aria-label="Flick petal {number}"
    on.click={on.press()}
    // A tap makes no click while someone else's finger is down. Hearing one twice does no harm.
    on.pointerup={if event.touch { on.press() }}
  >
    <path d={@outline}/>
    <g transform="{paths.translate(@middle)} scale({@crease.distance / 100.0})">
      <circle r="42"/>
      <text>"{number}"</text>
    </g>
  </g>
}
