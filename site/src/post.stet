// Sending a folded flower in a link, and receiving one. The flower is all in the part after the #,
// which a browser doesn't pass to any server.
import browser
import router
import widgets/dialog
import ./drawing/flower { Flower }
import ./rules/camera { Camera }
import ./rules/code
import ./rules/design { Design }
import ./rules/pose
import ./shelf/notices { ShelfRefusal }
import ./shelf/store { Refusal }
import ./water/full_pond { FullPondNotice }
import ./water/floating

const prefix = "flower="

var outgoing: (Design, Text)? = none

pub fn send(flower: Design) {
  design = flower.folded_shut()
  (page, _) = window.location.href.cut('#')
  link = "{page}#{prefix}{code.encode(design)}"
  @outgoing = (design, link)
}

pub view Post() {
  if @outgoing is some((design, link)) { <Sending design={design} link={link}/> }
  if router.fragment().strip_prefix(prefix) is some(text) { <Receiving key={text} text={text}/> }
}

view Sending(design: Design, link: Str) {
  var notice = ""

  <dialog.Dialog aria-label="Send this flower" on.close={@outgoing = none}>
    <Bud design={design}/>
    <h2>"Send this flower"</h2>
    <p>"Whoever opens the link gets it folded shut, and has to float it to see inside."</p>
    <input aria-label="Link" readonly value={link}/>
    <p role="status">{@notice}</p>
    <footer>
      <button on.click={@outgoing = none}>"Done"</button>
      <button
        class="primary"
        autofocus
        on.click={
          is_copied = await Clipboard.write(link)
          @notice = if is_copied { "Copied." } else { "Select the link, and copy it by hand." }
        }
      >
        "Copy the link"
      </button>
    </footer>
  </dialog.Dialog>
}

// Unless it's kept for later, the flower goes on the water however this is closed, so that a stray
// tap can't lose it. If the pond or the shelf refuses it, the offer stays up.
view Receiving(text: Str) {
  var refusal: Refusal? = none
  live gift = code.decode(text).map(it => it.folded_shut())

  fn finish() {
    if @gift is some(design) and not floating.float_gift(design) { return }
    router.replace("/")
  }

  fn keep_for_later(design: Design) {
    _ = store.keep_gift(design) catch why {
      @refusal = why
      return
    }

    notices.say_kept()
    router.replace("/")
  }

  <dialog.Dialog aria-label="A flower for you" on.close={finish()}>
    if @gift is some(design) {
      <Bud design={design}/>
      <h2>"Someone folded this for you"</h2>
      <p>"There’s something hidden inside, and only water can open it."</p>
      <FullPondNotice/>
      <ShelfRefusal refusal={@refusal} on.forget={@refusal = none}/>
      <footer>
        <button class="primary" on.click={finish()}>"Set it on the water"</button>
        <button on.click={keep_for_later(design)}>"Keep for later"</button>
      </footer>
    } else {
      <h2>"This flower was torn on its way"</h2>
      <p>"Part of the link is missing or has changed. Ask for it again."</p>
      <footer><button class="primary" on.click={finish()}>"Go to the pond"</button></footer>
    }
  </dialog.Dialog>
}

view Bud(design: Design) {
  <svg viewBox="-140 -135 280 260" role="img" aria-label="A folded flower">
    <Flower
      design={design}
      poses={pose.shut_poses(design)}
      camera={Camera { spin: 0.2, tilt: 0.3 }}
    />
  </svg>
}
