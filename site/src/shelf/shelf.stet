// The shelf, with a place for each flower that's been kept.
import ../rules/shelf { KeptId, most_kept }
import ../words
import ../workshop/craft
import ./kept { Picture, State }
import ./large { Large }
import ./store

pub view Shelf() {
  var chosen: KeptId? = none
  live count = store.shelf.flowers.size

  <section id="shelf" class="shelf" aria-label="Your shelf" tabindex="-1">
    <header>
      <h2>"Shelf " <small>"{@count} of {most_kept}"</small></h2>
      <button class="ghost small" on.click={craft.show_table()}>"Back to the table"</button>
    </header>
    if @count == 0 {
      <p>"Flowers that you keep wait here, to be floated again."</p>
    }
    <ol>
      for kept in store.shelf.flowers {
        <li>
          <button class="plain place" on.click={@chosen = kept.id}>
            <Picture kept={kept}/>
            <span class="name">{words.flower_name(kept.design)}</span>
            <State kept={kept}/>
          </button>
        </li>
      }
      for _ in @count..most_kept { <li aria-hidden="true"></li> }
    </ol>
    if store.shelf.get(@chosen) is some(kept) {
      <Large key={kept.id} kept={kept} on.close={@chosen = none}/>
    }
  </section>
}

// The shelf takes the focus too, so that Tab goes on to its first flower.
pub view ShelfButton() {
  <button
    class="to-shelf"
    aria-label="Shelf"
    on.click={
      Window.focus("shelf")
      Window.scroll_to("shelf")
    }
  >
    "Shelf"
    if not store.shelf.flowers.is_empty() { <small>"{store.shelf.flowers.size}"</small> }
  </button>
}
