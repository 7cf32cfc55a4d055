import test_tabs { BrowserTab, css }
import ../helpers/acting {
  choose, finish, keep_in, let_it_open, lift_out, link_of, message_on_table, send_from, throw_away,
  write,
}
import ../helpers/gifts { puppy_in_newsprint }
import ../helpers/opening { open_page, open_with_gift }
import ../helpers/reading {
  lies_open, lies_shut, mentions, newest, offers, place, places, shut_sides,
}

with test_tabs

test "a shut flower keeps its secret when it's shown large, and is sent just as it was made" {
  set_time_limit(120s)
  tab = open_page()
  for label in ["5 petals", "1 layer", each("Stub", "Heart"), "Card, slow"] { tab.click(label) }
  write(tab, "Look under your pillow")
  for number in [4, 2] { tab.click("Fold petal {number}") }
  made = send_from(tab)
  finish(tab, "Keep it")
  choose(tab, 1)
  expect tab.texts(css(".large h2, .large .state")) == ["Rose flower", "dry"]
  expect lies_shut(tab, ".large") and not mentions(tab, "pillow")
  tab.click("Close")
  expect "/#flower={link_of(tab, 1)}" == made
}

test "Throw away asks first, and takes just that flower from every tab" {
  set_time_limit(120s)
  (tab, other) = (open_page(), open_page())
  for dye in ["Rose", "Gold", "Sky"] { keep_in(tab, dye) }
  choose(other, 2)
  choose(tab, 2)
  for label in ["Throw away", "Cancel", "Throw away"] { tab.click(label) }
  tab.press("escape")
  expect places(tab).size == 3
  for label in ["Throw away", "Throw it away"] { tab.click(label) }
  for it in [tab, other] {
    expect places(it) == ["Rose flower dry", "Sky flower dry"] and it.count(css("dialog")) == 0
  }
}

test "a question about a flower that another tab has thrown away can't cost the next its place" {
  set_time_limit(120s)
  (tab, other) = (open_page(), open_page())
  keep_in(tab, "Rose")
  choose(tab, 1)
  tab.click("Throw away")
  throw_away(other, 1)
  keep_in(other, "Gold")
  tab.click("Throw it away")
  expect tab.count(css("dialog")) == 0 and places(tab) == ["Gold flower dry"]
}

test "the keyboard reaches the shelf at once, and stays there" {
  tab = open_page()
  for dye in ["Rose", "Gold"] { keep_in(tab, dye) }
  tab.reload()
  for key in ["tab", "enter", "tab", "tab", "tab", "enter"] { tab.press(key) }
  expect tab.texts(css(".large h2")) == ["Gold flower"]
  tab.press("escape")
  expect tab.is_focused(css("{place(2)} .place"))
  tab.press("enter")
  for label in ["Throw away", "Throw it away"] { tab.press_in(label, "enter") }
  expect places(tab) == ["Rose flower dry"] and tab.is_focused(css("#shelf"))
}

test "Refold puts a copy on the table, and leaves the kept flower as it was" {
  set_time_limit(120s)
  tab = open_with_gift(puppy_in_newsprint)
  let_it_open(tab)
  tab.click("Lift out")
  before = link_of(tab, 1)
  write(tab, "hello")
  choose(tab, 1)
  expect offers(tab) == ["Float", "Send", "Refold", "Throw away"]
  for label in ["Refold", "Cancel", "Close"] { tab.click(label) }
  expect message_on_table(tab) == "hello"

  choose(tab, 1)
  for label in ["Refold", "Replace it"] { tab.click(label) }
  expect tab.is_visible("0 of 6 folded") and shut_sides(tab, ".mat", 0).is_empty()
  expect tab.count(css(".mat .petal")) == 6
  expect tab.count(css(".mat [data-shape=lotus] .paper[stroke='#b83a6c']")) == 6
  expect message_on_table(tab) == "We got a puppy"
  for number in reverse 1..=6 { tab.click("Fold petal {number}") }
  write(tab, "And a kitten")
  finish(tab, "Keep it")

  expect places(tab).size == 2 and link_of(tab, 1) == before
  expect link_of(tab, 2).starts_with("26103.0000000.543210.QW5kIGEga2l0dGVu.")
  choose(tab, 1)
  expect tab.texts(css(".large .message")) == ["We got a puppy"]
}

test "Refold asks just when the table's flower has a fold or a message, even one that's put aside" {
  tab = open_page()
  lift_out(tab, 2)
  tab.click("Keep")
  work = each("color", "fold", "message")
  match work {
    "color" => tab.click("Sky")
    "fold" => for label in ["3. Fold", "Fold inner petal 1", "1. Cut"] { tab.click(label) }
    else => {
      write(tab, "Boo")
      tab.click("Moon")
    }
  }

  choose(tab, 1)
  tab.click("Refold")
  expect tab.is_visible("Replace the flower on the table?") == (work != "color")
  if work != "color" { tab.click("Replace it") }
  expect tab.is_visible("0 of 24 folded") and tab.count(css("dialog")) == 0
  expect tab.is_focused(css("#table")) and tab.bounding_box(css(".mat")).y >= 0.0
}

test "a blank message opens on a heart, and nothing is written out on the pond or the shelf" {
  set_time_limit(120s)
  tab = open_page()
  for label in ["1 layer", "Newsprint, quick"] { tab.click(label) }
  write(tab, "   ")
  finish(tab, "Float it")
  let_it_open(tab)
  expect tab.texts(css(".news")) == ["Wide open! There’s a heart inside."]
  expect shows_heart(tab, newest(tab)) and tab.count(css(".caption")) == 0
  tab.click("Keep")
  choose(tab, 1)
  expect shows_heart(tab, ".large") and tab.count(css(".large .message")) == 0
}

fn shows_heart(tab: BrowserTab, within: Str) -> Bool {
  lies_open(tab, within) and tab.count(css("{within} [data-secret=message] path.shell")) == 1
}
