import test_tabs { BrowserTab, css, wait }
import ../helpers/opening { open_page }
import ../helpers/reading { newest }

with test_tabs

// With one layer of eight, the base is as wide as the circle that a secret has to fit.
fn open_to_write() -> BrowserTab {
  tab = open_page()
  for label in ["1 layer", "8 petals", "2. Hide"] { tab.click(label) }
  tab
}

fn fits_the_base(tab: BrowserTab, message: Str) -> Bool {
  tab.press_in("Your message", "ctrl+a")
  tab.paste("Your message", message)
  expect tab.value("Your message") == message
  tab.bounding_box(css(".mat .secret text:first-child")).width
    < tab.bounding_box(css(".mat .base")).width
}

test "a message in Cyrillic capitals doesn't stick out of its flower" {
  expect fits_the_base(open_to_write(), "ЛЮБЛЮ МАМУ")
}

test "nor does a line of any Latin, Greek or Cyrillic letter, or of any sign" {
  set_time_limit(5m)
  tab = open_to_write()
  letters = each(
    "!\"#$%&'()*+,-./0123456789:;<=>?@[]^_\{|}~£©®×¼€—…",
    "ABCDEFGHIJKLMNOPQRSTUVWXYZÅÆÐÑØŒŴ",
    "abcdefghijklmnopqrstuvwxyzßåæñøœŵ",
    "ΑΔΘΜΞΦΨΩαμφψωБДЖИЛМФЦШЩЫЮЉЊбджилмфцшщыюљњ日한☀",
  )
  too_wide = unicode.graphemes(letters).list().filter(it => not fits_the_base(tab, it.repeat(6)))
  expect too_wide.join("") == ""
}

// What a secret shows, told from the shapes that only that picture has.
fn pictures_in(tab: BrowserTab, within: Str) -> List<Text> {
  marks = [("Sun", "circle.sun"), ("Moon", "path.moon"), ("Ladybug", "ellipse.shell")]
  marks.filter(it => tab.count(css("{within} .secret {it.1}")) > 0).map(it => "{it.0}")
}

// Floats a flower that opens in ten seconds, with the secret that's been chosen.
fn float_and_open(tab: BrowserTab) {
  for label in ["1. Cut", "Newsprint, quick", "Stub", "Float it"] { tab.click(label) }
  wait(10s)
  expect tab.has_text(css(".news"), "Wide open!")
}

test "a sun, a moon and a ladybug each open on their own picture" {
  set_time_limit(120s)
  picture = each("Sun", "Moon", "Ladybug")
  tab = open_to_write()
  tab.click(picture)
  expect pictures_in(tab, "button[aria-label={picture}]") == [picture]
  float_and_open(tab)
  expect pictures_in(tab, newest(tab)) == [picture]
}

test "every line of a message is in the open flower, one under another" {
  set_time_limit(120s)
  (message, lines) = each(
    (
      "Happy birthday to the best grandma in the world",
      "Happy/birthday to/the best/grandma in/the world",
    ),
    (
      "A bumblebeehive a bumblebeehive a bumblebeehive!",
      "A/bumblebeehive/a/bumblebeehive/a/bumblebeehive/!",
    ),
  )
  tab = open_to_write()
  tab.type("Your message", message)
  float_and_open(tab)
  writing = css("{newest(tab)} .secret text")
  expect tab.texts(writing).join("/") == lines

  (base, boxes) = (tab.bounding_box(css("{newest(tab)} .base")), tab.bounding_boxes(writing))
  for at, box in boxes {
    expect base.y < box.y and box.y + box.height < base.y + base.height
    if at > 0 { expect box.y > boxes[at - 1].y + 0.8 * box.height }
  }
}
