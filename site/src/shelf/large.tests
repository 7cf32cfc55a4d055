import test_tabs { css, wait }
import ../reading { open_page, send_from }
import ./helpers {
  choose, finish, keep_in, lies_shut, link_of, mentions, offers, place, places, throw_away, write,
}

with test_tabs

test "a shut flower keeps its secret when it's shown large, and is sent just as it was made" {
  tab = open_page()
  for label in ["5 petals", "1 layer", each("Stub", "Heart"), "Card, slow"] { tab.click(label) }
  write(tab, "Look under your pillow")
  for number in [4, 2] { tab.click("Fold petal {number}") }
  made = send_from(tab)
  finish(tab, "Keep it")
  choose(tab, 1)
  expect tab.texts(css(".large h2, .large .state")) == ["Rose flower", "dry"]
  expect lies_shut(tab, ".large") and not mentions(tab, "pillow")
  tab.click("Close")
  expect "/#flower={link_of(tab, 1)}" == made
}

test "Throw away asks first, and takes just that flower from every tab" {
  (tab, other) = (open_page(), open_page())
  for dye in ["Rose", "Gold", "Sky"] { keep_in(tab, dye) }
  choose(other, 2)
  choose(tab, 2)
  for label in ["Throw away", "Cancel", "Throw away"] { tab.click(label) }
  tab.press("escape")
  expect places(tab).size == 3
  for label in ["Throw away", "Throw it away"] { tab.click(label) }
  for it in [tab, other] {
    expect places(it) == ["Rose flower dry", "Sky flower dry"] and it.count(css("dialog")) == 0
  }
}

test "a question about a flower that another tab has thrown away can't cost the next its place" {
  (tab, other) = (open_page(), open_page())
  keep_in(tab, "Rose")
  choose(tab, 1)
  tab.click("Throw away")
  throw_away(other, 1)
  keep_in(other, "Gold")
  tab.click("Throw it away")
  expect tab.count(css("dialog")) == 0 and places(tab) == ["Gold flower dry"]
}

test "the keyboard reaches the shelf at once, and stays there" {
  tab = open_page()
  for dye in ["Rose", "Gold"] { keep_in(tab, dye) }
  tab.reload()
  for key in ["tab", "enter", "tab", "tab", "tab", "enter"] { tab.press(key) }
  expect tab.texts(css(".large h2")) == ["Gold flower"]
  tab.press("escape")
  expect tab.is_focused(css("{place(2)} .place"))
  tab.press("enter")
  for label in ["Throw away", "Throw it away"] { tab.press_in(label, "enter") }
  expect places(tab) == ["Rose flower dry"] and tab.is_focused(css("#shelf"))
}
