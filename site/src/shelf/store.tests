import test_tabs { BrowserTab, becomes_true, css, wait }
import ../helpers/acting { finish, keep_in, message_on_table, write }
import ../helpers/opening { open_page }
import ../helpers/reading { full_shelf, lies_shut, mentions, place, places, unsaved }

with test_tabs

test "Keep it shelves a flower shut and dry, for a reload and for every tab" {
  set_time_limit(120s)
  (tab, open_already) = (open_page(), open_page())
  expect places(tab).is_empty() and tab.count(css(".shelf li")) == 12
  write(tab, "Look under your pillow")
  expect mentions(tab, "pillow")
  finish(tab, "Keep it")
  expect tab.is_visible("Kept on the shelf.") and message_on_table(tab) == ""
  expect tab.count(css(".afloat")) == 3
  tab.reload()
  for it in [tab, open_already, open_page()] {
    expect places(it) == ["Rose-Ivory flower dry"] and it.count(css(".shelf li")) == 12
    expect lies_shut(it, place(1)) and not mentions(it, "pillow")
  }
}

test "two quick presses carry off one flower" {
  tab = open_page()
  for label in ["1 layer", "3. Fold", "Fold the rest"] { tab.click(label) }
  wait(3s)
  for label in ["Keep it", each("Keep it", "Float it")] { tab.click(label) }
  wait(4s)
  expect places(tab).size == 1 and tab.count(css(".afloat")) == 3
}

test "a flower that can't be saved stays on the table, and can be kept once the browser allows" {
  tab = open_page()
  keep_in(tab, "Sky")
  write(tab, "later")
  tab.set_storage_full(true)
  tab.click("Keep it")
  expect becomes_true(5s, () => tab.has_text(css("#table"), unsaved))
  expect places(tab) == ["Sky flower dry"] and message_on_table(tab) == "later"
  tab.set_storage_full(false)
  finish(tab, "Keep it")
  expect places(tab).size == 2 and not tab.is_visible(unsaved)
}

// Saves a gold flower as another tab would. This is the saved form, which has to go on being read.
fn save_gold(tab: BrowserTab, turn: Int, is_heard: Bool = true) {
  text = json.fill(
    `{"id":{"turn":?,"token":"x"},"flower":"26112.2222222.024135..47adf2a8","has_opened":false,"came_as":"dry","since":"2027-01-09T08:00:00Z"}`,
    turn,
  )
  tab.store(:unsent, "paper-lotuses.shelf/{turn}/x", text, is_heard: is_heard)
}

test "a tab that hasn't heard of another's flowers neither loses them nor overfills the shelf" {
  tab = open_page()
  for turn in 1..=10 { save_gold(tab, turn, is_heard: false) }
  keep_in(tab, "Sky")
  save_gold(tab, 12, is_heard: false)
  tab.click("Keep it")
  expect becomes_true(5s, () => tab.is_visible(full_shelf))
  expect places(tab)
    == List<Text>.filled(10, "Gold flower dry") + ["Sky flower dry", "Gold flower dry"]
}

test "two flowers that take the last place at the same moment both stay" {
  tab = open_page()
  for turn in 1..=11 { save_gold(tab, turn) }
  keep_in(tab, "Sky")
  save_gold(tab, 12)
  expect places(tab).size == 13 and places(tab)[11..].has("Sky flower dry")
}

test "a saved flower that can't be read is left alone, and does the others no harm" {
  tab = open_page()
  save_gold(tab, 1)
  tab.store(:unsent, "paper-lotuses.shelf/2/x", "\{")
  keep_in(tab, "Sky")
  tab.reload()
  expect places(tab) == ["Gold flower dry", "Sky flower dry"]
  expect tab.stored(:unsent, "paper-lotuses.shelf/2/x") == "\{"
}
