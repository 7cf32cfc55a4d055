// Flicking a petal from the close-up.
import test_tabs { BrowserTab, becomes_true, css, wait }
import ../helpers/acting {
  dunk_until_limp, float, link_of, set_on_water, tab_to, wait_until_lifting,
}
import ../helpers/gifts { puppy_in_card }
import ../helpers/opening { open_page, open_touch_screen, open_with_gift }
import ../helpers/reading {
  came_free, is_on_screen, lies_open, matrix_of, numbers_in, opacity, place, shows_outer_face,
}
import ../rules/bloom { Bloom }
import ../rules/design { Design }
import ../rules/layout { Place }
import ../rules/plane { point }
import ../rules/samples { plain_flower }

with test_tabs

const hint = "Press a petal to flick it open"

// A tenth of a second matters here, so this draws more frames than most tests do.
fn open_to_flick(code: Str = puppy_in_card) -> BrowserTab {
  tab = open_with_gift(code)
  tab.set_frame_rate(20)
  tab
}

fn press(tab: BrowserTab, number: Int) { tab.click("Flick petal {number}") }

fn under_the_news(tab: BrowserTab) -> Text { tab.texts(css(".flicking")).join("") }

fn condition(tab: BrowserTab) -> Text { tab.texts(css(".sogginess")).join("") }

// How far the gift's petal 6, which is on side 5, is drawn from where it lies when it's shut, as a
// share of its length.
fn rise(tab: BrowserTab) -> F64 {
  outward = layout.crease(6, Place { sheet: 0, side: 5 }).outward
  petal = matrix_of(tab, ".afloat [data-place='0-5']")
  level = matrix_of(tab, ".afloat g:has(> .base)")
  (petal.move(outward) - petal.origin + level.move(outward) - level.origin).length()
}

// However petal 6 is pressed, it's seen to swing, and is free in half a second.
fn check_flick(tab: BrowserTab, press_6: fn()) {
  wait_until_lifting(tab, 6)
  expect rise(tab) < 0.02
  press_6()
  wait(100ms)
  expect rise(tab) > 0.08 and shows_outer_face(tab, ".afloat", "0-5") and came_free(tab) == ""
  wait(400ms)
  expect came_free(tab) == "6" and not shows_outer_face(tab, ".afloat", "0-5")
  expect condition(tab) == "damp" and tab.texts(css(".excuse")).join("") == ""
}

fn flick_open(tab: BrowserTab, petals: Int) {
  for number in reverse 1..=petals {
    wait_until_lifting(tab, number)
    press(tab, number)
  }

  wait(500ms)
}

// Left alone, it takes nearly three seconds.
fn expect_petal_6_to_take_its_time(tab: BrowserTab) {
  wait(2500ms)
  expect came_free(tab) == ""
  wait(500ms)
  expect came_free(tab) == "6"
}

test "a flicked petal is seen to swing, and is free in half a second, with any tool" {
  set_time_limit(120s)
  tab = open_to_flick()
  tab.click(each("Nudge", "Splash", "Dunk"))
  check_flick(tab, () => press(tab, 6))
}

test "left alone, that petal takes nearly three seconds, though it was pressed too soon" {
  set_time_limit(120s)
  tab = open_to_flick()
  if each(false, true) { press(tab, 6) }
  wait_until_lifting(tab, 6)
  expect_petal_6_to_take_its_time(tab)
}

test "a flower that's flicked open shows its message, and lies open on the shelf" {
  set_time_limit(120s)
  tab = open_to_flick()
  flick_open(tab, 6)
  expect came_free(tab) == "6 5 4 3 2 1" and tab.has_text(css(".news"), "Wide open!")
  expect tab.texts(css(".caption")) == ["We got a puppy"]
  tab.reload()
  expect lies_open(tab, place(1))
}

test "a limp flower's petal is flicked as quickly, and it doesn't go under again" {
  set_time_limit(120s)
  tab = open_to_flick()
  wait(1s)
  dunk_until_limp(tab)
  wait(1s)
  expect becomes_true(9s, () => tab.count(css(".marker.opening")) == 1)
  number = tab.texts(css(".marker.opening text"))[0]
  tab.click("Flick petal {number}")
  for _ in 0..10 {
    wait(50ms)
    expect opacity(tab, ".afloat") > 0.7
  }

  expect came_free(tab).ends_with(number) and condition(tab) == "limp"
}

// A gift that nobody presses, and that's as far along as this one, going by its stain.
fn left_alone(tab: BrowserTab, flower: Str) -> Bloom {
  [x, y, radius] = ["cx", "cy", "r"].map(it => numbers_in(tab, "{flower} clipPath circle", it)[0])
    else panic("there are three")
  var bloom = Bloom(Design { ..plain_flower(:lotus, [0, 1, 2, 3, 4, 5]), paper: :card })
  bloom.touch_water(point(x, y), 0)
  while F64(bloom.wetness.blots[0].spread).sqrt() < radius - 0.1 { bloom.advance(50) }
  bloom
}

test "flicking a copy leaves the first flower to open when it would have" {
  set_time_limit(120s)
  first = ".afloat:has(~ .afloat)"
  tab = open_to_flick()
  set_on_water(tab, puppy_in_card)
  wait_until_lifting(tab, 6)
  var model = left_alone(tab, first)
  press(tab, 6)
  wait(500ms)
  expect came_free(tab) == "6"

  // This brings the first flower to the close-up.
  tab.press_in(css(first), "left")
  for _ in 0..10 { model.advance(50) }
  while not model.is_open() {
    wait(50ms)
    model.advance(50)
    expect came_free(tab) == model.free_order().map(at => "{at + 1}").join(" ")
  }
}

test "a flower that was flicked open floats again as it first did, and has the same link" {
  set_time_limit(120s)
  tab = open_to_flick()
  tab.click("Send a copy")
  link = tab.value("Link")
  tab.click("Done")
  flick_open(tab, 6)
  tab.click("Keep")
  wait(11s)
  expect link.cut('=').1 == link_of(tab, 1)
  float(tab, 1)
  wait_until_lifting(tab, 6)
  expect_petal_6_to_take_its_time(tab)
}

test "a petal is flicked with the keyboard alone" {
  set_time_limit(120s)
  key = each("enter", "space")
  tab = open_page("/#flower={puppy_in_card}")
  tab.set_frame_rate(20)
  tab_to(tab, "Set it on the water")
  tab.press("enter")
  tab_to(tab, "Flick petal 6")
  expect under_the_news(tab) == "Arrows pick a petal, Enter flicks it"
  check_flick(tab, () => tab.press(key))
}

test "the arrows go through every layer's petals, and Tab leaves them from any one" {
  set_time_limit(120s)
  tab = open_to_flick("15300.000000000000000000..")
  tab.press_in("Sound", "tab")
  for number in reverse 1..=15 {
    expect tab.is_focused("Flick petal {number}")
    tab.press(if number % 2 == 0 { "left" } else { "up" })
  }

  for key in ["right", "down"] { tab.press(key) }
  expect tab.is_focused("Flick petal 2")
  tab.press("shift+tab")
  expect tab.is_focused("Sound")
  for key in ["tab", "left", "tab"] { tab.press(key) }
  expect tab.is_focused("Keep")
}

test "Tab comes to the petal that's next to open, and the focus stays there once it's free" {
  set_time_limit(120s)
  tab = open_to_flick()
  wait_until_lifting(tab, 6)
  press(tab, 6)
  wait_until_lifting(tab, 5)
  tab.press_in("Sound", "tab")
  tab.key_down("enter")
  wait(500ms)
  tab.key_repeat("enter")
  expect came_free(tab) == "6 5" and tab.is_focused("Flick petal 5")
  expect not tab.has_text(css(".flicking"), "already free")
}

test "a finger flicks a petal by its tip, with the hint, the news and the pond in view" {
  set_time_limit(120s)
  (width, height) = each((390, 800), (844, 390))
  tab = float_on_phone(width, height)
  check_flick(tab, () => touch_tip(tab))
  for part in [".flick-hint", ".news", "#water"] { expect is_on_screen(tab, part, width, height) }
}

fn float_on_phone(width: Int, height: Int) -> BrowserTab {
  tab = open_touch_screen(width, height, address: "/#flower={puppy_in_card}", frame_rate: 20)
  tab.tap("Set it on the water")
  tab
}

// Petal 6 is 1.72 long, and its number ends at 1.1.
fn touch_tip(tab: BrowserTab) {
  tip = layout.crease(6, Place { sheet: 0, side: 5 }).locate(point(0.0, 1.55))
  tab.finger_down(css(".sheets svg"), tip.x, tip.y)
  tab.finger_up()
}

test "one person can flick while another has a finger on the water" {
  set_time_limit(120s)
  tab = float_on_phone(390, 800)
  wait(1s)
  tab.finger_down(css("#water"), 20.0, 120.0, finger: 2)
  check_flick(tab, () => touch_tip(tab))
}

test "a finger that scrolls the page from a petal doesn't flick it" {
  set_time_limit(120s)
  tab = float_on_phone(390, 800)
  wait_until_lifting(tab, 6)
  tab.finger_down(css(".sheets svg"), -146.0, -84.0)
  tab.finger_move(css(".sheets svg"), -146.0, -900.0)
  tab.finger_up()
  wait(1s)
  expect came_free(tab) == ""
}

test "a press on a petal that's dry or under another says so for two seconds" {
  set_time_limit(120s)
  tab = open_to_flick()
  press(tab, 6)
  expect under_the_news(tab) == "Petal 6’s crease is still dry."
  wait(1s)
  press(tab, 3)
  wait(1900ms)
  expect under_the_news(tab) == "Petal 3 is under petal 6."
  wait(200ms)
  expect under_the_news(tab) == hint
}

test "an excuse goes with its flower, and gives way to a flick that helps" {
  set_time_limit(120s)
  tab = open_to_flick()
  wait_until_lifting(tab, 6)
  press(tab, 5)
  expect under_the_news(tab) == "Petal 5 is under petal 6."
  press(tab, 6)
  expect under_the_news(tab) == hint

  // Pressing it again changes nothing.
  for number in [5, 6] { press(tab, number) }
  expect under_the_news(tab) == "Petal 5 is under petal 6."
  set_on_water(tab, puppy_in_card)
  expect under_the_news(tab) == hint
}

test "each layer's petals are flicked by their own numbers" {
  set_time_limit(120s)
  tab = open_to_flick("15300.000000000000000000..")
  for number in reverse 1..=15 {
    wait_until_lifting(tab, number)
    press(tab, number)
    wait(500ms)
    expect came_free(tab).ends_with(" {number}") or came_free(tab) == "15"
  }
}
