// Steps and questions for the shelf's page tests.
import codec
import test_tabs { BrowserTab, becomes_true, css, wait }
import ../reading { newest, shut_sides }

// Six rose lotus petals over "We got a puppy".
pub const gift = "16103.0000000.012345.V2UgZ290IGEgcHVwcHk"

pub const full_shelf = "The shelf is full. Throw a flower away first."
pub const unsaved = "It couldn’t be saved in this browser."

// What each place says under its picture, such as "Rose flower damp, 10 s left".
pub fn places(tab: BrowserTab) -> List<Text> {
  tab.texts(css(".place .name, .place .state")).chunks(2).map(it => it.join(" "))
}

// A selector for a place, counting from 1.
pub fn place(number: Int) -> Text { ".shelf li:nth-child({number})" }

pub fn choose(tab: BrowserTab, number: Int) { tab.click(css("{place(number)} .place")) }

// The buttons under the flower that's shown large.
pub fn offers(tab: BrowserTab) -> List<Text> { tab.texts(css(".large .buttons button")) }

// The code in the link that Send gives for a kept flower.
pub fn link_of(tab: BrowserTab, number: Int) -> Text {
  choose(tab, number)
  tab.click(css(".large button", text: "Send"))
  link = tab.value("Link")
  for label in ["Done", "Close"] { tab.click(label) }
  link.cut('=').1 else panic("the link has no flower")
}

pub fn float(tab: BrowserTab, number: Int) {
  choose(tab, number)
  tab.click("Float")
}

// Waits for the flower that's in the close-up to open.
pub fn let_it_open(tab: BrowserTab) {
  expect becomes_true(1m, () => tab.has_text(css(".news"), "Wide open!"))
}

pub fn throw_away(tab: BrowserTab, number: Int) {
  choose(tab, number)
  for label in ["Throw away", "Throw it away"] { tab.click(label) }
}

pub fn keep_for_later(tab: BrowserTab, code: Str) {
  tab.visit("/#flower={code}")
  tab.click("Keep for later")
}

// Each has a message of its own, and the longest name that there can be.
pub fn keep_twelve(tab: BrowserTab) {
  for number in 1..=12 {
    keep_for_later(tab, "18323.500000000300000000100000000..{codec.base64_url("No. {number}")}")
  }
}

pub fn keep_in(tab: BrowserTab, dye: Str) {
  for label in ["1. Cut", "1 layer", dye] { tab.click(label) }
  finish(tab, "Keep it")
}

pub fn write(tab: BrowserTab, message: Str) {
  tab.click("2. Hide")
  tab.type("Your message", message)
}

pub fn message_on_table(tab: BrowserTab) -> Text {
  tab.click("2. Hide")
  tab.value("Your message")
}

// Presses Float it or Keep it, and waits until the table is ready for the next flower.
pub fn finish(tab: BrowserTab, button: Str) {
  for label in ["3. Fold", button] { tab.click(label) }
  expect becomes_true(9s, () => tab.is_visible("Tap one petal to change its shape"))
  wait(600ms)
}

// This finds a word that's in the page but isn't showing, too.
pub fn mentions(tab: BrowserTab, word: Str) -> Bool {
  tab.screen().contains(word)
    or tab.count(css("text", showing: word)) > 0
    or tab.count(css("[aria-label*='{word}'], [title*='{word}']")) > 0
}

pub fn lies_shut(tab: BrowserTab, within: Str) -> Bool {
  petals = tab.count(css("{within} .petal"))
  petals > 0 and shut_petals(tab, within) == petals and tab.count(css("{within} .secret")) == 0
}

pub fn lies_open(tab: BrowserTab, within: Str) -> Bool {
  shut_petals(tab, within) == 0 and tab.count(css("{within} .secret")) == 1
}

// Dunks the flower that was floated last.
pub fn dunk_until_limp(tab: BrowserTab) {
  tab.click("Dunk")
  for _ in 0..7 {
    tab.press_in(css(newest(tab)), "enter")
    wait(600ms)
  }

  expect tab.texts(css(".sogginess")) == ["limp"]
}

fn shut_petals(tab: BrowserTab, within: Str) -> Int {
  [0, 1, 2].sum(sheet => shut_sides(tab, within, sheet).size)
}
