// Does what a person would do in a tab. Whatever presses, types or waits is here.
import codec
import test_tabs { BrowserTab, becomes_true, css, wait }
import ./reading { newest, place, position }

// Goes to a control with the Tab key alone.
pub fn tab_to(tab: BrowserTab, label: Str) {
  for _ in 0..15 {
    if not tab.is_focused(label) { tab.press("tab") }
  }

  expect tab.is_focused(label)
}

pub fn write(tab: BrowserTab, message: Str) {
  tab.click("2. Hide")
  tab.type("Your message", message)
}

// This goes to Hide to see it, which opens a flower that's shut.
pub fn message_on_table(tab: BrowserTab) -> Text {
  tab.click("2. Hide")
  tab.value("Your message")
}

// Presses Float it or Keep it, and waits until the table is ready for the next flower.
pub fn finish(tab: BrowserTab, button: Str) {
  for label in ["3. Fold", button] { tab.click(label) }
  expect becomes_true(9s, () => tab.is_visible("Tap one petal to change its shape"))
  wait(600ms)
}

// Makes a flower of one layer in this color, and keeps it.
pub fn keep_in(tab: BrowserTab, dye: Str) {
  for label in ["1. Cut", "1 layer", dye] { tab.click(label) }
  finish(tab, "Keep it")
}

// Sends the flower that's on the table, and returns its link without the site's name.
pub fn send_from(tab: BrowserTab) -> Text {
  tab.click("Send it")
  link = tab.value("Link")
  tab.click("Done")
  "/#{link.cut('#').1 else panic("the link has no flower")}"
}

// Puts the mouse on a flower's middle, and leaves its button down.
pub fn press_on(tab: BrowserTab, flower: Str) {
  (x, y) = position(tab, flower)
  tab.point_at(css("#water"), x, y)
  tab.pointer_down()
}

pub fn wait_until_lifting(tab: BrowserTab, number: Int) {
  expect becomes_true(20s, () => tab.has_text(css(".news"), "Petal {number} is lifting"))
}

// Waits for the flower that's in the close-up to open.
pub fn let_it_open(tab: BrowserTab) {
  expect becomes_true(1m, () => tab.has_text(css(".news"), "Wide open!"))
}

// Dunks the flower that was floated last.
pub fn dunk_until_limp(tab: BrowserTab) {
  tab.click("Dunk")
  for _ in 0..7 {
    tab.press_in(css(newest(tab)), "enter")
    wait(600ms)
  }

  expect tab.texts(css(".sogginess")) == ["limp"]
}

// Lifts out flowers that need no question, and waits after each until another can be taken.
pub fn lift_out(tab: BrowserTab, count: Int) {
  for _ in 0..count {
    tab.click("Lift out")
    wait(500ms)
  }
}

pub fn set_on_water(tab: BrowserTab, code: Str) {
  tab.visit("/#flower={code}")
  tab.click("Set it on the water")
}

pub fn keep_for_later(tab: BrowserTab, code: Str) {
  tab.visit("/#flower={code}")
  tab.click("Keep for later")
}

// Each has a message of its own, and the longest name that there can be.
pub fn keep_twelve(tab: BrowserTab) {
  for number in 1..=12 {
    keep_for_later(tab, "18323.500000000300000000100000000..{codec.base64_url("No. {number}")}")
  }
}

// These go by a place on the shelf, counting from 1.
pub fn choose(tab: BrowserTab, number: Int) { tab.click(css("{place(number)} .place")) }

pub fn float(tab: BrowserTab, number: Int) {
  choose(tab, number)
  tab.click("Float")
}

// The code in the link that Send gives for a kept flower.
pub fn link_of(tab: BrowserTab, number: Int) -> Text {
  choose(tab, number)
  tab.click(css(".large button", text: "Send"))
  link = tab.value("Link")
  for label in ["Done", "Close"] { tab.click(label) }
  link.cut('=').1 else panic("the link has no flower")
}

pub fn throw_away(tab: BrowserTab, number: Int) {
  choose(tab, number)
  for label in ["Throw away", "Throw it away"] { tab.click(label) }
}
