import ./drawing/flower { Dyes }
import ./water/close_up { CloseUp }
import ./water/water { Water }
import ./workshop/workshop { Workshop }

view Page() {
  <main class="light">
    <Dyes/>
    <header>
      <h1>"Paper Lotuses " <em>"on Water"</em></h1>
      <p>"Fold one shut, and let the water open it."</p>
    </header>
    <Workshop/>
    <section class="pond" aria-label="Pond"><Water/><CloseUp/></section>
  </main>
}
