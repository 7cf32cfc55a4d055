// The shelf, with a place for each flower that's been kept.
import ../drawing/flower { Flower }
import ../rules/pose { Camera }
import ../rules/shelf { Kept, most_kept }
import ../words
import ./store

pub view Shelf() {
  live count = store.shelf.flowers.size

  <section id="shelf" class="shelf" aria-label="Your shelf" tabindex="-1">
    <header>
      <h2>"Shelf " <small>"{@count} of {most_kept}"</small></h2>
      <button class="ghost small" on.click={Window.scroll_to("table")}>"Back to the table"</button>
    </header>
    if @count == 0 {
      <p>"Flowers that you keep wait here, to be floated again."</p>
    }
    <ol>
      for kept in store.shelf.flowers {
        <li class="place">
          <Picture kept={kept}/>
          <span class="name">{words.flower_name(kept.design)}</span>
          <span class="state">{kept.came_as.name}</span>
        </li>
      }
      for _ in @count..most_kept { <li aria-hidden="true"></li> }
    </ol>
  </section>
}

// The shelf takes the focus too, so that Tab goes on to its first flower.
pub view ShelfButton() {
  <button
    class="to-shelf"
    aria-label="Shelf"
    on.click={
      Window.focus("shelf")
      Window.scroll_to("shelf")
    }
  >
    "Shelf"
    if not store.shelf.flowers.is_empty() { <small>"{store.shelf.flowers.size}"</small> }
  </button>
}

view Picture(kept: Kept) {
  <svg
    viewBox={if kept.has_opened { "-290 -290 580 580" } else { "-160 -165 320 320" }}
    aria-hidden="true"
  >
    <Flower design={kept.design} poses={kept.poses()} camera={Camera { spin: 0.2, tilt: 0.3 }}/>
  </svg>
}
