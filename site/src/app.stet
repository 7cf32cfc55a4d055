import widgets/dialog
import widgets/toasts
import ./drawing/flower { Dyes }
import ./post { Post }
import ./shelf/shelf { Shelf, ShelfButton }
import ./shelf/store
import ./water/close_up { CloseUp }
import ./water/sound { Speaker, WebAudio }
import ./water/water { Water }
import ./workshop/craft
import ./workshop/workshop { Workshop }

with Speaker = WebAudio {}

// A kept flower is erased only once someone has agreed, and only the store writes to the shelf.
claim before store.throw_away(_) { dialog.confirm returned true }
claim never uses Storage.set except [store.save, store.throw_away, craft.save_draft]

view Page() {
  <main class="light">
    <Dyes/>
    <header>
      <hgroup>
        <h1>"Paper Lotuses " <em>"on Water"</em></h1>
        <p>"Fold one shut, and let the water open it."</p>
      </hgroup>
      <ShelfButton/>
      <button class="primary to-table" on.click={Window.scroll_into_view("table")}>
        "Make one"
      </button>
    </header>
    <div class="indoors"><Workshop/><Shelf/></div>
    <section class="pond" aria-label="Pond"><Water/><CloseUp/></section>
    <Post/>
    <dialog.ConfirmDialog/>
    <toasts.ToastList/>
  </main>
}
