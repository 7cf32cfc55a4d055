// The craft table, where a flower is cut, given its secret and folded.
import icons { Icon }
import widgets/tabs
import ../shelf/notices { ShelfRefusal }
import ../water/full_pond { FullPondNotice }
import ./craft { Step }
import ./mat { Mat }
import ./steps { CutStep, FoldStep, HideStep }

pub view Workshop() {
  <section id="table" class="workshop" aria-label="Craft table" tabindex="-1">
    <div class="mat">
      if craft.is_up_to_date { <Mat/> }
      if craft.step == :cut { <p>"Tap one petal to change its shape"</p> }
    </div>
    <tabs.Tabs
      id="steps"
      aria-label="Steps"
      items={Step.all}
      selected={craft.step}
      on.select={craft.go_to(value)}
    >
      view label(step) { "{Int(step) + 1}. {step.label}" }
    </tabs.Tabs>
    <tabs.Panel id="steps" class="choices">
      match craft.step {
        :cut => <CutStep/>
        :hide => if craft.is_up_to_date { <HideStep/> }
        :fold => <FoldStep/>
      }
    </tabs.Panel>
    <FullPondNotice/>
    <ShelfRefusal refusal={craft.refusal} on.forget={craft.forget_refusal()}/>
    <footer>
      <button class="primary" on.click={craft.carry_to(:pond)}>
        <Icon name={icons.waves}/>"Float it"
      </button>
      <button on.click={craft.carry_to(:shelf)}><Icon name={icons.bookmark}/>"Keep it"</button>
      <button on.click={craft.send()}><Icon name={icons.send}/>"Send it"</button>
    </footer>
  </section>
}
