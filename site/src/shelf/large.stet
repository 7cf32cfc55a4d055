// A kept flower shown large, with what can be done to it.
import icons { Icon }
import widgets/dialog
import ../post
import ../rules/shelf { Kept }
import ../words
import ./kept { Picture, State }
import ./notices { ShelfRefusal }
import ./store { Refusal }

pub view Large(kept: Kept, on.close) {
  var refusal: Refusal? = none
  live name = words.flower_name(kept.design)

  action throw_away() {
    skip if running

    is_agreed = await dialog.confirm(
      "Throw this flower away?",
      detail: "It can’t be brought back.",
      accept: "Throw it away",
      is_destructive: true,
    )

    if is_agreed {
      store.throw_away(kept.id) catch why { @refusal = why }
    }
  }

  <dialog.Dialog class="large" aria-label={@name} on.close={on.close()}>
    <div class="body">
      <Picture kept={kept}/>
      <div class="words">
        <h2>{@name}</h2>
        <State kept={kept}/>
        if kept.has_opened and kept.design.secret == :message and not kept.design.message.is_blank() {
          <p class="message">{kept.design.message}</p>
        }
        <ShelfRefusal refusal={@refusal} on.forget={@refusal = none}/>
        <div class="buttons">
          <button on.click={post.send(kept.design)}><Icon name={icons.send}/>"Send"</button>
          <button on.click={throw_away()}><Icon name={icons.trash_2}/>"Throw away"</button>
        </div>
      </div>
    </div>
    <button class="ghost icon close" aria-label="Close" on.click={on.close()}>
      <Icon name={icons.x}/>
    </button>
  </dialog.Dialog>
}
