import test_tabs { BrowserTab, css }
import ../reading { open_page }

with test_tabs

// With one layer of eight, the base is as wide as the circle that a secret has to fit.
fn open_to_write() -> BrowserTab {
  tab = open_page()
  for label in ["1 layer", "8 petals", "2. Hide"] { tab.click(label) }
  tab
}

fn fits_the_base(tab: BrowserTab, message: Str) -> Bool {
  tab.press_in("Your message", "ctrl+a")
  tab.paste("Your message", message)
  expect tab.value("Your message") == message
  tab.bounding_box(css(".mat .secret text:first-child")).width
    < tab.bounding_box(css(".mat .base")).width
}

test "a message in Cyrillic capitals doesn't stick out of its flower" {
  expect fits_the_base(open_to_write(), "ЛЮБЛЮ МАМУ")
}

test "nor does a line of any Latin, Greek or Cyrillic letter, or of any sign" {
  set_time_limit(5m)
  tab = open_to_write()
  letters = each(
    "!\"#$%&'()*+,-./0123456789:;<=>?@[]^_\{|}~£©®×¼€—…",
    "ABCDEFGHIJKLMNOPQRSTUVWXYZÅÆÐÑØŒŴ",
    "abcdefghijklmnopqrstuvwxyzßåæñøœŵ",
    "ΑΔΘΜΞΦΨΩαμφψωБДЖИЛМФЦШЩЫЮЉЊбджилмфцшщыюљњ日한☀",
  )
  too_wide = unicode.graphemes(letters).list().filter(it => not fits_the_base(tab, it.repeat(6)))
  expect too_wide.join("") == ""
}
