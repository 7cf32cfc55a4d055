// Opens the page in a new tab.
import test_tabs { BrowserTab, open_blank_tab, open_tab }

// The tests draw few frames, which saves time and doesn't slow the pond.
pub fn open_page(address: Str = "/", browser: Str = "tab") -> BrowserTab {
  tab = open_tab(address, browser: browser)
  tab.set_frame_rate(5)
  tab
}

// Puts a flower on an empty pond, from the text of its link.
pub fn open_with_gift(code: Str) -> BrowserTab {
  tab = open_page("/#flower={code}")
  tab.click("Set it on the water")
  tab
}

pub fn open_touch_screen(
  width: Int,
  height: Int,
  address: Str = "/",
  frame_rate: Int = 5,
  browser: Str = "tab",
) -> BrowserTab {
  tab = open_blank_tab(browser: browser)
  tab.add_touch_screen()
  tab.resize(width, height)
  tab.visit(address)
  tab.set_frame_rate(frame_rate)
  tab
}
