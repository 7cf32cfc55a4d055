import test_tabs { BrowserTab, css, role, wait }
import ../helpers/acting { message_on_table, write }
import ../helpers/opening { open_page }
import ../helpers/reading { corners_of, is_drawn_over, is_pressed, matrix_of, shut_sides }

with test_tabs

fn open_at(step: Str) -> BrowserTab {
  tab = open_page()
  tab.click(step)
  tab
}

test "each layer is cut and colored by itself" {
  tab = open_page()
  for label in ["7 petals", "3 layers", "middle layer", "Heart", "Sky"] { tab.click(label) }
  expect tab.count(css(".mat .petal")) == 21
  expect tab.count(css(".mat [data-shape=heart]")) == 7
  expect tab.count(css(".mat [data-shape=heart][data-place^='1-'] .paper[stroke='#336fae']")) == 7
  tab.click("outer layer")
  expect is_pressed(tab, "Lotus") and is_pressed(tab, "Rose") and not is_pressed(tab, "Heart")
}

test "a tap reshapes one petal" {
  tab = open_page()
  tab.click("Reshape inner petal 3")
  expect tab.attribute(css(".mat [data-shape=round]"), "data-place") == "1-2"
  expect is_pressed(tab, "inner layer") and not is_pressed(tab, "Lotus")
}

test "the outline that takes a petal's presses lies just over that petal" {
  tab = open_page()
  for (name, place) in [("outer petal 2", "0-1"), ("inner petal 5", "1-4")] {
    petal = ".mat [data-place='{place}']"
    matrix = matrix_of(tab, petal)
    handle = corners_of(tab, ".handle[aria-label='Reshape {name}'] path")
    for at, corner in corners_of(tab, "{petal} .paper") {
      expect (matrix.move(corner) - handle[at]).length() < 0.5
    }
  }
}

test "when the chosen layer is taken away, the choices go to one that's left" {
  tab = open_page()
  for label in ["inner layer", "1 layer", "Spike"] { tab.click(label) }
  expect tab.count(css(".mat [data-shape=spike]")) == 6
}

test "the secret is drawn in the middle, and writing a message picks it" {
  tab = open_at("2. Hide")
  tab.click("Moon")
  expect tab.attribute(css(".mat .secret"), "data-secret") == "moon"
  tab.type("Your message", "Happy birthday, Mia")
  expect is_pressed(tab, "Message")
  expect tab.texts(css(".mat .secret text")) == ["Happy", "birthday, Mia"]
  tab.click("Fold inner petal 2")
  expect tab.is_visible("1 of 12 folded")
}

test "the folds outlast a change of color, but not of the number of petals" {
  tab = open_at("3. Fold")
  tab.click("Fold the rest")
  wait(3s)
  for label in ["1. Cut", "Gold", "6 petals", "3. Fold"] { tab.click(label) }
  expect tab.is_visible("12 of 12 folded")
  wait(3s)
  for label in ["1. Cut", "5 petals", "3. Fold"] { tab.click(label) }
  expect tab.is_visible("0 of 10 folded") and tab.count(css(".mat .petal")) == 10
}

test "petals fold in the order that they're pressed, and a second press does nothing" {
  tab = open_at("3. Fold")
  for number in [5, 2, 3] { tab.click("Fold inner petal {number}") }
  tab.press_in("Fold inner petal 1", "enter")
  tab.press("enter")
  wait(2s)
  expect tab.is_visible("4 of 12 folded")
  expect tab.texts(css(".handle text")) == ["4", "2", "3", "1"]
  expect shut_sides(tab, ".mat", 1) == [0, 1, 2, 4] and shut_sides(tab, ".mat", 0).is_empty()
  expect is_drawn_over(tab, ".mat", "1-1", "1-4") and is_drawn_over(tab, ".mat", "1-0", "1-2")
}

test "an outer petal waits for the inner ones, and the page says why" {
  tab = open_at("3. Fold")
  tab.click("Fold outer petal 1")
  expect tab.is_visible("Fold the inner petals first. They’re lying across that crease.")
  expect tab.is_visible("0 of 12 folded")
  for number in 1..=6 { tab.click("Fold inner petal {number}") }
  expect tab.is_visible("Tap the outer petals to fold them in, in any order you like.")
  tab.click("Fold outer petal 1")
  expect tab.is_visible("7 of 12 folded")
}

test "folds are undone from the top of the pile" {
  tab = open_at("3. Fold")
  expect tab.is_disabled("Unfold one") and tab.is_disabled("Unfold all")
  tab.click("Fold the rest")
  expect tab.is_visible("12 of 12 folded") and tab.is_disabled("Fold the rest")
  tab.click("Unfold one")
  wait(3s)
  expect shut_sides(tab, ".mat", 0) == [0, 1, 2, 3, 4]
  tab.click("Unfold all")
  wait(3s)
  expect shut_sides(tab, ".mat", 0).is_empty() and shut_sides(tab, ".mat", 1).is_empty()
}

test "a half-folded flower is still on the table after a reload" {
  tab = open_page()
  write(tab, "Boo")
  for number in [4, 2] { tab.click("Fold inner petal {number}") }
  tab.reload()
  expect tab.texts(css(".mat .secret text")) == ["Boo"]
  tab.click("3. Fold")
  expect tab.is_visible("2 of 12 folded") and tab.texts(css(".handle text")) == ["2", "1"]
}

test "the next flower doesn't give away the message of one that was floated" {
  tab = open_page()
  write(tab, "Boo")
  tab.click("Float it")
  wait(4s)
  expect message_on_table(tab) == "" and is_pressed(tab, "Sun")
}

test "a reload keeps a message and a layer that were put aside" {
  tab = open_page()
  for label in ["3 layers", "inner layer", "Heart", "2 layers"] { tab.click(label) }
  write(tab, "Boo")
  tab.click("Moon")
  tab.reload()
  expect message_on_table(tab) == "Boo" and is_pressed(tab, "Moon")
  for label in ["1. Cut", "3 layers"] { tab.click(label) }
  expect tab.count(css(".mat [data-shape=heart]")) == 6
}

test "a tab that was left open doesn't undo what's been made in another" {
  (left_open, tab) = (open_page(), open_page())
  write(tab, "Boo")
  left_open.click("Gold")
  tab.reload()
  expect tab.texts(css(".mat .secret text")) == ["Boo"]
}

test "the page says so if the flower can't be saved, and it can still be made" {
  tab = open_page()
  tab.set_storage_full(true)
  expect tab.texts(role(:alert)).is_empty()
  tab.click("Heart")
  expect tab.count(css(".mat [data-shape=heart]")) == 6
  expect tab.texts(role(:alert)).any(it => it.contains("save"))
}
