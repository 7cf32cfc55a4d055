import widgets/dialog
import widgets/toasts
import ./drawing/flower { Dyes }
import ./post { Post }
import ./rules/pond { Pond }
import ./shelf/shelf { Shelf, ShelfButton }
import ./shelf/store
import ./taps
import ./water/close_up { CloseUp }
import ./water/sound { Speaker, WebAudio }
import ./water/water { Water }
import ./workshop/saving
import ./workshop/workshop { Workshop }

with Speaker = WebAudio {}

// A kept flower is erased only once someone has agreed, and only the store writes to the shelf.
claim before store.throw_away(_) { dialog.confirm returned true }
claim never uses Storage.set except [store.save, store.throw_away, saving.put, saving.back_up]

// A message that has yet to be read is taken off the pond only if its flower has been saved on the
// shelf, or someone has agreed to lose it. This spells out what a message is, so that a slip in
// `Design.has_message` can't change the claim along with the code.
claim before Pond.lift_out(water, id) {
  if water.flowers.first_where(it => it.id == id) is some(flower)
      and flower.design.secret == :message
      and not flower.design.message.is_blank()
      and not flower.bloom.is_open() {
    (any store.save(_, kept) returned _ { kept.id == flower.kept_as })
      or (store.keep_from_pond(flower) returned _ and store.save returned _)
      or dialog.confirm returned true
  }
}

claim never uses Pond.lift_out_at except [Pond.lift_out, Pond.float]

view Page() {
  <main class="light" on.mount={taps.listen()}>
    <Dyes/>
    <header>
      <hgroup>
        <h1>"Paper Lotuses " <em>"on Water"</em></h1>
        <p>"Fold one shut, and let the water open it."</p>
      </hgroup>
      <ShelfButton/>
      <button class="primary to-table" on.click={Window.scroll_into_view("table")}>
        "Make one"
      </button>
    </header>
    <div class="indoors"><Workshop/><Shelf/></div>
    <section class="pond" aria-label="Pond"><Water/><CloseUp/></section>
    <Post/>
    <dialog.ConfirmDialog/>
    <toasts.ToastList/>
  </main>
}
