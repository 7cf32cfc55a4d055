import test_tabs { css, wait }
import ../helpers/acting { choose, keep_for_later, keep_twelve, let_it_open }
import ../helpers/gifts { quick_gift }
import ../helpers/opening { open_page, open_touch_screen, open_with_gift }
import ../helpers/reading { is_on_screen, place }

with test_tabs

test "on a phone, each of twelve flowers can be reached and chosen, and is named whole" {
  set_time_limit(5m)
  (width, height) = each((390, 800), (844, 390), (340, 640))
  tab = open_page()
  keep_twelve(tab)
  tab.resize(width, height)
  tab.reload()
  expect is_on_screen(tab, ".to-shelf", width, height)
  tab.tap("Shelf")
  wait(1s)
  expect is_on_screen(tab, place(1), width, height)
  expect not tab.overflows_horizontally(css("html, .shelf, .place, .place .name"))
  for number in 1..=12 {
    tab.tap(css("{place(number)} .place"))
    expect tab.texts(css(".large h2")) == ["Violet-Ivory-Coral flower"]
    expect is_on_screen(tab, ".large .buttons", width, height)

    // A place can be just under Close, and the page drops the second half of a double tap.
    wait(600ms)
    tab.tap("Close")
    wait(600ms)
  }

  choose(tab, 12)
  tab.tap("Float")
  wait(1s)
  expect is_on_screen(tab, "#water", width, height)
}

test "on a phone, the longest message is shown large, and Refold goes to the table" {
  set_time_limit(120s)
  (width, height) = each((390, 800), (844, 390), (568, 320))
  tab = open_with_gift(quick_gift("W".repeat(48)))
  let_it_open(tab)
  tab.resize(width, height)
  tab.click("Keep")
  wait(4s)
  choose(tab, 1)
  expect is_on_screen(tab, ".large .message", width, height)
  expect not tab.overflows_horizontally(css(".large, .large .message"))
  tab.tap("Refold")
  wait(1s)
  expect 0.0 <= tab.bounding_box(css(".mat")).y < 100.0
}

test "a name keeps clear of the edges of its place" {
  set_time_limit(120s)
  tab = open_page()

  // These are Violet-Gold, Violet-Rose, Violet-Ivory-Coral and Violet.
  for code in [
    "16200.50000002000000..", "16200.50000000000000..", "16320.500000030000001000000..",
    "16100.5000000..",
  ] {
    keep_for_later(tab, code)
  }

  expect tab.texts(css(".place .name"))[0] == "Violet-Gold flower"
  for (width, height) in [(1280, 800), (1920, 1080), (844, 390), (700, 900), (340, 640)] {
    tab.resize(width, height)
    expect not tab.overflows_horizontally(css(".place, .place .name"))
    for number in 1..=4 {
      around = tab.bounding_box(css(place(number)))
      name = tab.bounding_box(css("{place(number)} .name"))
      expect name.x - around.x >= 10.0 and around.x + around.width - name.x - name.width >= 10.0
    }
  }
}

test "on a phone, an empty shelf says what it's for, and leads back to the table" {
  tab = open_touch_screen(390, 800)
  tab.tap("Shelf")
  wait(1s)
  expect tab.texts(css(".shelf > p")) == ["Flowers that you keep wait here, to be floated again."]
  expect is_on_screen(tab, ".shelf > p", 390, 800)
  tab.tap("Back to the table")
  wait(1s)
  expect tab.is_focused(css("#table")) and 0.0 <= tab.bounding_box(css(".mat")).y < 100.0
}
