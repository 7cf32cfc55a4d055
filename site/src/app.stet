import widgets/dialog
import widgets/toasts
import ./drawing/flower { Dyes }
import ./post { Post }
import ./shelf/shelf { Shelf, ShelfButton }
import ./water/close_up { CloseUp }
import ./water/sound { Speaker, WebAudio }
import ./water/water { Water }
import ./workshop/workshop { Workshop }

with Speaker = WebAudio {}

view Page() {
  <main class="light">
    <Dyes/>
    <header>
      <hgroup>
        <h1>"Paper Lotuses " <em>"on Water"</em></h1>
        <p>"Fold one shut, and let the water open it."</p>
      </hgroup>
      <ShelfButton/>
      <button class="primary to-table" on.click={Window.scroll_into_view("table")}>
        "Make one"
      </button>
    </header>
    <div class="indoors"><Workshop/><Shelf/></div>
    <section class="pond" aria-label="Pond"><Water/><CloseUp/></section>
    <Post/>
    <dialog.ConfirmDialog/>
    <toasts.ToastList/>
  </main>
}
