import test_tabs { BrowserTab, css }
import ../reading { open_page }

with test_tabs

// With one layer of eight, the base is as wide as the circle that a secret has to fit.
fn open_to_write() -> BrowserTab {
  tab = open_page()
  for label in ["1 layer", "8 petals", "2. Hide"] { tab.click(label) }
  tab
}

fn fits_the_base(tab: BrowserTab, message: Str) -> Bool {
  tab.press_in("Your message", "ctrl+a")
  tab.paste("Your message", message)
  expect tab.value("Your message") == message
  tab.bounding_box(css(".mat .secret text:first-child")).width
    < tab.bounding_box(css(".mat .base")).width
}

test "a message in Cyrillic capitals doesn't stick out of its flower" {
  expect fits_the_base(open_to_write(), "ЛЮБЛЮ МАМУ")
}
