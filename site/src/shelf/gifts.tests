import test_tabs { BrowserTab, becomes_true, css, wait }
import ../helpers/acting {
  choose, float, keep_for_later, keep_twelve, let_it_open, link_of, message_on_table, set_on_water,
  throw_away, write,
}
import ../helpers/gifts { puppy_in_card, puppy_in_newsprint }
import ../helpers/opening { open_page, open_with_gift }
import ../helpers/reading {
  came_free, full_shelf, lies_open, lies_shut, mentions, place, places, unsaved,
}

with test_tabs

test "a gift outlasts a reload, is kept once, and lies open once it has opened" {
  set_time_limit(120s)
  tab = open_with_gift(puppy_in_newsprint)
  wait(2s)
  tab.reload()
  expect places(tab) == ["Rose flower dry"] and lies_shut(tab, place(1))
  expect not mentions(tab, "puppy")
  keep_for_later(tab, puppy_in_newsprint)
  expect tab.count(css("dialog")) == 0 and tab.address() == "/"
  expect places(tab) == ["Rose flower dry"] and tab.count(css(".afloat")) == 3
  float(tab, 1)
  let_it_open(tab)
  expect came_free(tab) == "6 5 4 3 2 1"
  tab.reload()
  expect places(tab) == ["Rose flower dry"] and lies_open(tab, place(1))
  choose(tab, 1)
  expect tab.texts(css(".large .message")) == ["We got a puppy"]
}

test "a gift that's kept half open lies shut, and opens from the start" {
  set_time_limit(120s)
  tab = open_with_gift(puppy_in_newsprint)
  expect becomes_true(20s, () => came_free(tab) == "6 5")
  tab.click("Keep")
  expect places(tab) == ["Rose flower damp, 10 s left"] and lies_shut(tab, place(1))
  choose(tab, 1)
  expect not mentions(tab, "puppy")
  wait(10s)
  tab.click("Float")
  expect tab.is_visible("None has come free yet") and lies_shut(tab, ".afloat")
  let_it_open(tab)
  expect came_free(tab) == "6 5 4 3 2 1"
}

test "a gift that's like a kept flower floats as a copy, and the kept one stays shut and dry" {
  set_time_limit(120s)
  tab = open_page()
  keep_for_later(tab, puppy_in_newsprint)

  // This link is of a later version, and has other text.
  set_on_water(tab, link_of(tab, 1))
  let_it_open(tab)
  expect places(tab) == ["Rose flower dry"]
  tab.click("Lift out")
  expect places(tab) == ["Rose flower dry"] and lies_shut(tab, place(1))
  expect tab.count(css(".afloat")) == 0
}

test "Keep gives a gift's copy a place of its own" {
  tab = open_page()
  keep_for_later(tab, puppy_in_card)
  set_on_water(tab, puppy_in_card)
  tab.click("Keep")
  expect places(tab).size == 2 and link_of(tab, 1) == link_of(tab, 2)
}

test "a gift that can't be saved stays on offer, and can still be floated" {
  tab = open_page("/#flower={puppy_in_newsprint}")
  tab.set_storage_full(true)
  tab.click("Keep for later")
  expect tab.has_text(css("dialog"), unsaved)
  tab.click("Set it on the water")
  expect tab.is_visible("This gift wasn’t kept. {unsaved}")
  expect tab.count(css(".afloat")) == 1 and places(tab).is_empty()
}

fn links(tab: BrowserTab) -> List<Text> {
  List.filled_by(places(tab).size, at => link_of(tab, at + 1))
}

test "a full shelf refuses a flower from anywhere, until one is thrown away" {
  set_time_limit(5m)
  tab = open_page()
  keep_twelve(tab)
  twelve = links(tab)
  write(tab, "thirteen")
  tab.click("Keep it")
  expect becomes_true(5s, () => tab.has_text(css("#table"), full_shelf))
  expect message_on_table(tab) == "thirteen"
  tab.click("Keep")
  expect tab.has_text(css(".toasts"), full_shelf) and tab.count(css(".afloat")) == 3

  // One that's there already isn't refused.
  keep_for_later(tab, twelve[0])
  expect tab.count(css("dialog")) == 0
  keep_for_later(tab, puppy_in_newsprint)
  expect tab.has_text(css("dialog"), full_shelf)
  tab.click("Set it on the water")
  expect tab.is_visible("This gift wasn’t kept. {full_shelf}") and tab.count(css(".afloat")) == 1

  choose(tab, 3)
  for label in ["Throw away", "Cancel", "Close"] { tab.click(label) }
  expect places(tab).size == 12
  throw_away(tab, 3)
  tab.click("Keep")
  expect not tab.has_text(css("#table"), full_shelf) and tab.count(css(".afloat")) == 0
  expect links(tab)[..11] == twelve[..2] + twelve[3..]
    and places(tab)[11].starts_with("Rose flower")
}

test "a gift that's floated from the shelf is still of its own paper" {
  tab = open_page()
  keep_for_later(tab, puppy_in_card)
  float(tab, 1)
  tab.click("Send a copy")
  expect tab.value("Link").ends_with("#flower=26123.0000000.012345.V2UgZ290IGEgcHVwcHk.f1875a32")
}

test "a gift with other paper or other folds takes a place of its own, and the shelf counts them" {
  tab = open_page()
  refolded = puppy_in_card.replace("012345", "543210")
  var counts = List<Int>()
  for code in [puppy_in_card, puppy_in_newsprint, refolded, puppy_in_card] {
    keep_for_later(tab, code)
    counts.push(places(tab).size)
  }

  expect counts == [1, 2, 3, 3]
  expect tab.texts(css(".shelf h2")) == ["Shelf 3 of 12"]
  expect tab.texts(css(".to-shelf small")) == ["3"]
}
