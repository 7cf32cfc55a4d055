// A close look at one flower: its sheets laid flat, so that the water can be seen creeping through
// them, and the order in which its petals have come free.
import icons { Icon }
import ../drawing/paper { Stain }
import ../drawing/paths
import ../post
import ../rules/bloom { Stage }
import ../rules/condition
import ../rules/floater { Floater }
import ../rules/layout { Level, Sides }
import ../rules/pile { Fold, Pile }
import ../rules/plane { point }
import ../words
import ./afloat { damp_of }
import ./scene

pub view CloseUp() {
  <section class="close-up" aria-label="Close-up" tabindex="-1">
    if scene.watched is some(flower) {
      <div class="sheets">
        for sheet in 0..flower.design.folding.sheets { <FlatSheet flower={flower} sheet={sheet}/> }
      </div>
      <Report flower={flower}/>
    } else {
      <p class="news">"The pond is empty. Fold a flower, and float it."</p>
    }
  </section>
}

view Report(flower: Floater) {
  live bloom = flower.bloom

  <div class="report">
    <header>
      <div class="name">
        <h2>{words.flower_name(flower.design)}</h2>
        <span class="sogginess">{condition.of(@bloom).name}</span>
      </div>
      <button class="ghost small keep" on.click={scene.keep(flower.id)}>
        <Icon name={icons.bookmark}/>"Keep"
      </button>
      <button class="ghost small" aria-label="Send a copy" on.click={post.send(flower.design)}>
        <Icon name={icons.send}/><span>"Send"</span>
      </button>
      <button class="ghost small" aria-label="Lift out" on.click={scene.lift_out(flower.id)}>
        <Icon name={icons.arrow_up_from_line}/><span>"Lift out"</span>
      </button>
    </header>
    // While the petals are moving, the news changes too often to be read aloud.
    <p class="news" aria-live={if @bloom.is_open() { "polite" } else { "off" }}>
      {words.news(flower)}
    </p>
    <div class="order">
      <span id="came-free">
        if @bloom.free_count == 0 { "None has come free yet" } else { "Came free" }
      </span>
      <ol aria-labelledby="came-free">
        for at in @bloom.free_order() { <li>"{at + 1}"</li> }
      </ol>
    </div>
    <p class="legend">
      <span>"1 = folded first"</span>
      <span><i class="wet"></i>"wet"</span>
      <span><i class="straining"></i>"straining"</span>
      <span><i class="opening"></i>"opening"</span>
      <span><i class="open"></i>"free"</span>
    </p>
  </div>
}

view FlatSheet(flower: Floater, sheet: Level) {
  live pile = flower.bloom.pile
  live name = words.sheet_name(sheet, flower.design.folding.sheets)
  live reach = layout.base_radius(sheet) * 2.8
  live outline = outline_of(@pile, sheet)

  <svg
    viewBox="{-@reach} {-@reach} {2.0 * @reach} {2.0 * @reach}"
    role="img"
    aria-label="The {@name} layer, laid flat"
  >
    <path class="paper" d={@outline} stroke={flower.design.sheets[sheet].dye.ink}/>
    <Stain class="water" outline={@outline} damp={damp_of(flower)} sheet={sheet}/>
    for at, fold in @pile.folds if fold.place.sheet == sheet key at {
      <Marker sides={@pile.sides} fold={fold} number={at + 1} stage={flower.bloom.stage(at)}/>
    }
  </svg>
}

fn outline_of(pile: Pile, sheet: Level) -> Text {
  folds = pile.folds.filter(it => it.place.sheet == sheet)
  petals =
    folds.map(it => paths.polygon(layout.crease(pile.sides, it.place).open_outline(it.shape)))
  "{paths.polygon(layout.base_outline(pile.sides, sheet))} {petals.join(" ")}"
}

view Marker(sides: Sides, fold: Fold, number: Int, stage: Stage) {
  live crease = layout.crease(sides, fold.place)
  live middle = @crease.locate(point(0.0, 0.68))

  <g
    class="marker {stage.name}"
    transform="{paths.translate(@middle)} scale({@crease.distance / 100.0})"
  >
    <circle r="42"/>
    <text>"{number}"</text>
  </g>
}
