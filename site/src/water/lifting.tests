// Taking flowers off the pond, by Lift out and Keep.
import test_tabs { BrowserTab, becomes_true, css, wait }
import ../helpers/acting { finish, let_it_open, set_on_water, write }
import ../helpers/gifts { puppy_in_card, puppy_in_newsprint }
import ../helpers/opening { open_page, open_with_gift }
import ../helpers/reading { lies_shut, mentions, place, places }

with test_tabs

const question = "Lift out this flower?"

fn afloat(tab: BrowserTab) -> Int { tab.count(css(".afloat")) }

// The second press lands on whatever has come to be at that spot, a tenth of a second later.
fn press_twice(tab: BrowserTab, button: Str, is_finger: Bool = false) {
  box = tab.bounding_box(button)
  for _ in 0..2 {
    over = css(if tab.count(css("dialog")) == 0 { "main" } else { "dialog" })
    corner = tab.bounding_box(over)
    (x, y) = (box.x + box.width / 2.0 - corner.x, box.y + box.height / 2.0 - corner.y)
    if is_finger {
      tab.finger_down(over, x, y)
      tab.finger_up()
    } else {
      tab.point_at(over, x, y)
      tab.pointer_down()
      tab.pointer_up()
    }

    wait(100ms)
  }
}

test "Lift out asks before it discards an unread message, even on a double click" {
  set_time_limit(120s)
  tab = open_page()
  tab.click("Card, slow")
  for message in ["kitten", "puppy"] {
    write(tab, message)
    finish(tab, "Float it")
  }

  press_twice(tab, "Lift out")
  expect afloat(tab) == 5 and tab.is_visible(question) and not mentions(tab, "puppy")
  wait(500ms)
  tab.click("Cancel")
  expect afloat(tab) == 5
  wait(1s)
  for label in ["Lift out", "Lift it out"] { tab.click(label) }
  expect afloat(tab) == 4
  expect becomes_true(1m, () => tab.texts(css(".caption")) == ["kitten"])
  tab.click("Lift out")
  expect afloat(tab) == 3 and not tab.is_visible(question)
}

test "a double click or tap takes one flower, and there's no question if nothing would be lost" {
  set_time_limit(120s)
  tab = open_page()
  is_finger = each(false, true)
  if is_finger { tab.resize(390, 800) }
  press_twice(tab, "Lift out", is_finger: is_finger)
  expect afloat(tab) == 2 and not tab.is_visible("Gold flower") and not tab.is_visible(question)
  wait(1s)
  press_twice(tab, "Keep", is_finger: is_finger)
  expect places(tab).size == 1 and places(tab)[0].starts_with("Violet-Sky flower")
  expect afloat(tab) == 1 and tab.texts(css(".close-up h2")) == ["Rose-Ivory flower"]

  wait(1s)
  tab.visit("/#flower={puppy_in_card}")
  for label in ["Set it on the water", "Lift out"] { tab.click(label) }
  expect afloat(tab) == 0 and not tab.is_visible(question) and lies_shut(tab, place(2))
}

test "after either button has taken a flower, neither does anything for half a second" {
  set_time_limit(120s)
  tab = open_page()
  tab.click(each("Lift out", "Keep"))
  second = each("Lift out", "Keep")
  for gap in [0ms, 250ms, 200ms] {
    wait(gap)
    tab.click(second)
    expect afloat(tab) == 2
  }

  wait(60ms)
  tab.click(second)
  expect afloat(tab) == 1
}

test "it asks about a gift's copy, and about one whose place has gone, however lately" {
  set_time_limit(120s)
  tab = open_with_gift(puppy_in_newsprint)
  if each(true, false) {
    set_on_water(tab, puppy_in_newsprint)
  } else {
    for key in tab.stored_keys(:unsent) { tab.store(:unsent, key, none, is_heard: false) }
  }

  before = afloat(tab)
  tab.click("Lift out")
  expect tab.is_visible(question)
  tab.press("escape")
  expect afloat(tab) == before and not tab.is_visible(question)
}

test "it doesn't ask about a blank message, or one that was put aside for a picture" {
  set_time_limit(120s)
  tab = open_page()
  (message, secret) = each(("  ", "Message"), ("Boo", "Moon"))
  write(tab, message)
  tab.click(secret)
  finish(tab, "Float it")
  tab.click("Lift out")
  expect afloat(tab) == 3 and not tab.is_visible(question)
}

test "yes takes the flower that was asked about, though another has come to the close-up" {
  set_time_limit(120s)
  tab = open_page()
  write(tab, "kitten")
  finish(tab, "Float it")
  for label in ["Sky", "Float it", "Lift out"] { tab.click(label) }
  expect becomes_true(5s, () => afloat(tab) == 5)
  for label in ["Lift it out", "Lift out"] { tab.click(label) }
  expect afloat(tab) == 4 and tab.texts(css(".close-up h2")) == ["Sky-Ivory flower"]
}

test "the question stays up while the flower opens behind it, and isn't asked once it's open" {
  set_time_limit(120s)
  tab = open_page()
  for label in ["1 layer", "Newsprint, quick"] { tab.click(label) }
  write(tab, "kitten")
  finish(tab, "Float it")
  tab.click("Lift out")
  expect tab.is_visible(question) and not mentions(tab, "kitten")
  let_it_open(tab)
  expect tab.texts(css(".news")) == ["Wide open! It says “kitten”"] and tab.is_visible(question)
  tab.click("Cancel")
  expect afloat(tab) == 4
  tab.click("Lift out")
  expect afloat(tab) == 3 and not tab.is_visible(question)
}
