// A close look at one flower: its sheets laid flat, so that the water can be seen creeping through
// them and their petals can be flicked, and the order in which those have come free.
import icons { Icon }
import widgets/list_keys
import ../drawing/paper { Stain }
import ../drawing/paths
import ../post
import ../rules/bloom { Stage }
import ../rules/condition
import ../rules/floater { Floater }
import ../rules/layout { Level, Sides }
import ../rules/pile { Fold, Pile }
import ../rules/plane { point }
import ../words
import ./afloat { damp_of }
import ./lifting
import ./scene
import ./watching

// Why the last press on a petal couldn't help.
data Excuse { flower_id: Int, text: Text }

var excuse: Excuse? = none

fn press_petal(flower_id: Int, at: Int) {
  flower = scene.pond.flower(flower_id) else return
  if flower.bloom.petals[at].is_mid_flick() { return }
  match scene.flick(flower_id, at) {
    some(why) => show_excuse(Excuse { flower_id, text: words.why_no_flick(at, why) })
    none => @excuse = none
  }
}

// Enter or Space flicks the petal that has the focus, and the arrows go through them by number.
fn press_key(flower_id: Int, at: Int, event: KeyEvent) {
  if event.key is "Enter" | " " {
    if not event.repeat { press_petal(flower_id, at) }
  } else {
    move =
      list_keys.move_for(event.key, :row) else list_keys.move_for(event.key, :column) else return
    count = scene.pond.flower(flower_id)?.bloom.petals.size else return
    next = list_keys.item_after(move, at, count, :wrap, _ => true) else return
    Window.focus("flat-petal-{next}")
  }

  event.prevent_default()
}

action show_excuse(latest: Excuse) {
  restart if running

  @excuse = latest
  await sleep(2s)
  @excuse = none
}

pub view CloseUp() {
  <section id="close-up" class="close-up" aria-label="Close-up" tabindex="-1">
    if watching.watched is some(flower) {
      <Sheets key={flower.id} flower={flower}/>
      <Report flower={flower}/>
    } else {
      <p class="news">"The pond is empty. Fold a flower, and float it."</p>
    }
  </section>
}

view Report(flower: Floater) {
  live bloom = flower.bloom

  <div class="report">
    <header>
      <div class="name">
        <h2>{words.flower_name(flower.design)}</h2>
        <span class="sogginess">{condition.of(@bloom).name}</span>
      </div>
      <button class="ghost small keep" on.click={lifting.keep(flower.id)}>
        <Icon name={icons.bookmark}/>"Keep"
      </button>
      <button class="ghost small" aria-label="Send a copy" on.click={post.send(flower.design)}>
        <Icon name={icons.send}/><span>"Send"</span>
      </button>
      <button class="ghost small" aria-label="Lift out" on.click={lifting.lift_out(flower.id)}>
        <Icon name={icons.arrow_up_from_line}/><span>"Lift out"</span>
      </button>
    </header>
    // While the petals are moving, the news changes too often to be read aloud.
    <p class="news" aria-live={if @bloom.is_open() { "polite" } else { "off" }}>
      {words.news(flower)}
    </p>
    <Hint flower_id={flower.id}/>
    <div class="order">
      <span id="came-free">
        if @bloom.free_count == 0 { "None has come free yet" } else { "Came free" }
      </span>
      <ol aria-labelledby="came-free">
        for at in @bloom.free_order() { <li>"{at + 1}"</li> }
      </ol>
    </div>
    <p class="legend">
      <span>"1 = folded first"</span>
      <span><i class="wet"></i>"wet"</span>
      <span><i class="straining"></i>"straining"</span>
      <span><i class="opening"></i>"opening"</span>
      <span><i class="free"></i>"free"</span>
    </p>
  </div>
}

// An excuse takes the hint's line, so that nothing moves and the news stays.
view Hint(flower_id: Int) {
  live text = if @excuse is some(it) and it.flower_id == flower_id { it.text } else { "" }

  <p class="flicking">
    <span class="excuse" role="status">{@text}</span>
    if @text.is_empty() {
      <span class="flick-hint">"Press a petal to flick it open"</span>
      <span class="keys-hint">"Arrows pick a petal, Enter flicks it"</span>
    }
  </p>
}

// The petals share one Tab stop, so that Tab doesn't visit each on its way to Keep.
view Sheets(flower: Floater) {
  var focused: Int? = none
  live tab_stop = @focused else flower.bloom.next_to_open() else (flower.bloom.petals.size - 1)

  <div class="sheets">
    for sheet in 0..flower.design.folding.sheets {
      <FlatSheet flower={flower} sheet={sheet} tab_stop={@tab_stop} focused={edit @focused}/>
    }
  </div>
}

view FlatSheet(flower: Floater, sheet: Level, tab_stop: Int, edit focused: Int?) {
  live pile = flower.bloom.pile
  live name = words.sheet_name(sheet, flower.design.folding.sheets)
  live reach = layout.base_radius(sheet) * 2.8
  live outline = outline_of(@pile, sheet)

  <svg
    viewBox="{-@reach} {-@reach} {2.0 * @reach} {2.0 * @reach}"
    preserveAspectRatio="xMidYMin"
    role="group"
    aria-label="The {@name} layer, laid flat"
  >
    <path class="paper" d={@outline} stroke={flower.design.sheets[sheet].dye.ink}/>
    <Stain class="water" outline={@outline} damp={damp_of(flower)} sheet={sheet}/>
    for at, fold in @pile.folds if fold.place.sheet == sheet key at {
      <Marker
        flower_id={flower.id}
        sides={@pile.sides}
        fold={fold}
        at={at}
        stage={flower.bloom.stage(at)}
        is_tab_stop={at == tab_stop}
        focused={edit @focused}
      />
    }
  </svg>
}

fn outline_of(pile: Pile, sheet: Level) -> Text {
  folds = pile.folds.filter(it => it.place.sheet == sheet)
  petals =
    folds.map(it => paths.polygon(layout.crease(pile.sides, it.place).open_outline(it.shape)))
  "{paths.polygon(layout.base_outline(pile.sides, sheet))} {petals.join(" ")}"
}

// This takes the flower's id and not the flower, so that it isn't drawn again in every frame.
view Marker(
  flower_id: Int,
  sides: Sides,
  fold: Fold,
  at: Int,
  stage: Stage,
  is_tab_stop: Bool,
  edit focused: Int?,
) {
  live crease = layout.crease(sides, fold.place)
  live middle = @crease.locate(point(0.0, 0.68))
  live outline = paths.polygon(@crease.open_outline(fold.shape))

  <g
    id="flat-petal-{at}"
    class="marker {stage.name}"
    role="button"
    aria-label="Flick petal {at + 1}"
    tabindex={if is_tab_stop { 0 } else { -1 }}
    on.focus={@focused = at}
    on.blur={@focused = none}
    on.keydown={press_key(flower_id, at, event)}
    on.click={press_petal(flower_id, at)}
  >
    <path d={@outline}/>
    <g transform="{paths.translate(@middle)} scale({@crease.distance / 100.0})">
      <circle r="42"/>
      <text>"{at + 1}"</text>
    </g>
  </g>
}
