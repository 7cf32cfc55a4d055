// A kept flower shown large, with what can be done to it.
import icons { Icon }
import widgets/dialog
import ../post
import ../rules/shelf { Kept }
import ../water/floating
import ../water/full_pond { FullPondNotice }
import ../water/scene
import ../words
import ../workshop/craft
import ./kept { Picture, State }
import ./notices { ShelfRefusal }
import ./store { Refusal }

pub view Large(kept: Kept, on.close) {
  var refusal: Refusal? = none
  live name = words.flower_name(kept.design)
  live is_afloat = scene.kept_afloat.has(kept.id)

  action refold() {
    skip if running

    is_agreed = not craft.has_work()
      or await dialog.confirm(
        "Replace the flower on the table?",
        detail: "Its message and its folds will be lost.",
        accept: "Replace it",
        is_destructive: true,
      )

    if not is_agreed { return }
    craft.refold(kept.design)
    await on.close()
  }

  action throw_away() {
    skip if running

    is_agreed = await dialog.confirm(
      "Throw this flower away?",
      detail: "It can’t be brought back.",
      accept: "Throw it away",
      is_destructive: true,
    )

    if is_agreed {
      store.throw_away(kept.id) catch why { @refusal = why }
    }
  }

  <dialog.Dialog class="large" aria-label={@name} on.close={on.close()}>
    <div class="body">
      if not @is_afloat { <Picture kept={kept}/> }
      <div class="words">
        <h2>{@name}</h2>
        <State kept={kept}/>
        if not @is_afloat {
          if kept.message() is some(message) { <p class="message">{message}</p> }
          <FullPondNotice/>
        }
        <ShelfRefusal refusal={@refusal} on.forget={@refusal = none}/>
        <div class="buttons">
          if not @is_afloat {
            <button
              class="primary"
              disabled={kept.seconds_left(store.now) > 0}
              on.click={if floating.float_kept(kept.id) { on.close() }}
            >
              <Icon name={icons.waves}/>"Float"
            </button>
            <button on.click={post.send(kept.design)}><Icon name={icons.send}/>"Send"</button>
            if kept.has_opened {
              <button on.click={refold()}><Icon name={icons.origami}/>"Refold"</button>
            }
          }
          <button on.click={throw_away()}><Icon name={icons.trash_2}/>"Throw away"</button>
        </div>
      </div>
    </div>
    <button class="ghost icon close" aria-label="Close" on.click={on.close()}>
      <Icon name={icons.x}/>
    </button>
  </dialog.Dialog>
}
