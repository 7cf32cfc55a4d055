// Opens the page in a new tab.
import test_tabs { BrowserTab, open_tab }

// The tests draw few frames, which saves time and doesn't slow the pond.
pub fn open_page(address: Str = "/") -> BrowserTab {
  tab = open_tab(address)
  tab.set_frame_rate(5)
  tab
}

// Puts a flower on an empty pond, from the text of its link.
pub fn open_with_gift(code: Str) -> BrowserTab {
  tab = open_page("/#flower={code}")
  tab.click("Set it on the water")
  tab
}
