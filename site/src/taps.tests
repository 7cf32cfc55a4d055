// One person's taps, while another has a finger on the water.
import test_tabs { BrowserTab, becomes_true, css, wait }
import ./helpers/acting { choose, lift_out }
import ./helpers/opening { open_touch_screen }
import ./helpers/reading { is_pressed, newest, opacity, places, position }

with test_tabs

// After a second, the last of the examples has landed.
fn open_tablet(browser: Str = "tab") -> BrowserTab {
  tab = open_touch_screen(1024, 768, frame_rate: 10, browser: browser)
  wait(1s)
  tab
}

// The second finger lands on the middle of something, slides up by `slide` pixels, and lifts.
fn touch(tab: BrowserTab, target: Str, slide: F64 = 0.0) {
  over = css(if tab.count(css("dialog")) == 0 { "main" } else { "dialog:focus-within" })
  (box, corner) = (tab.bounding_box(target), tab.bounding_box(over))
  (x, y) = (box.x + box.width / 2.0 - corner.x, box.y + box.height / 2.0 - corner.y)
  tab.finger_down(over, x, y, finger: 2)
  if slide != 0.0 { tab.finger_move(over, x, y - slide, finger: 2) }
  tab.finger_up(finger: 2)
}

// Whether a flower comes to the first finger, once that has moved to this spot.
fn follows(tab: BrowserTab, flower: Str, x: F64, y: F64) -> Bool {
  tab.finger_move(css("#water"), x, y)
  wait(2s)
  at = position(tab, flower)
  at.0.is_near(x, 25.0) and at.1.is_near(y, 25.0)
}

test "while one person holds a flower, the other's taps act, and the flower is still held" {
  set_time_limit(120s)
  tab = open_tablet()
  gold = newest(tab)
  (x, y) = position(tab, gold)
  tab.finger_down(css("#water"), x, y)
  touch(tab, "Sound")
  expect is_pressed(tab, "Sound")
  for label in ["3. Fold", "Fold inner petal 1"] { touch(tab, label) }
  expect tab.is_visible("1 of 12 folded")
  touch(tab, "Splash")
  expect is_pressed(tab, "Splash") and follows(tab, gold, 320.0, 330.0)
  touch(tab, "Keep it", slide: 120.0)
  wait(4s)
  expect places(tab).is_empty() and tab.is_visible("1 of 12 folded")
  touch(tab, "Float it")
  expect becomes_true(5s, () => tab.count(css(".afloat")) == 4)
  expect follows(tab, gold, 200.0, 250.0)
  tab.finger_up()
  touch(tab, "Sound")
  expect not is_pressed(tab, "Sound")
}

// All that a press can change, apart from how the flowers drift.
fn state_of(tab: BrowserTab) -> List<Text> {
  tab.texts(css("#table, dialog, .close-up h2, .excuse, .place .name, [aria-pressed=true]"))
    + ["{tab.count(css(".afloat"))} {tab.count(css(".mat [data-shape=lotus]"))}"]
}

test "every kind of control takes a tap just as it does alone, and a swipe presses none" {
  set_time_limit(5m)
  (shared, alone) = (open_tablet(), open_tablet("another"))
  for tab in [shared, alone] { tab.set_frame_rate(4) }
  shared.finger_down(css("#water"), 20.0, 300.0)
  for target in [
    "Flick petal 1", "Reshape inner petal 2", "1 layer", "Sky", "Heart", "Card, slow", "2. Hide",
    "Moon", "3. Fold", "Unfold one", "Fold petal 3", "Unfold one", "Dunk", "Sound", "Send it",
    "Copy the link", "Done", "Lift out", "Keep", "Shelf", css(".place"), "Throw away", "Cancel",
    "Throw away", "Throw it away",
  ] {
    before = state_of(shared)
    touch(shared, target, slide: 30.0)
    expect state_of(shared) == before
    for tab in [shared, alone] { touch(tab, target) }
    expect state_of(shared) == state_of(alone)
    wait(if target == "Flick petal 1" { 2s } else { 750ms })
    if target == "Reshape inner petal 2" { expect state_of(shared) != before }
  }
}

test "a tap acts once, whichever finger lands or lifts first, and though it slips a little" {
  set_time_limit(120s)
  tab = open_tablet()
  var is_on = false
  for order in ["WSsw", "WSws", "SWsw", "SWws", "Ss"] {
    for step in order.chars {
      match step {
        'W' => tab.finger_down(css("#water"), 20.0, 300.0)
        'w' => tab.finger_up()
        'S' => tab.finger_down("Sound", 15.0, 15.0, finger: 2)
        else => {
          tab.finger_move("Sound", 22.0, 22.0, finger: 2)
          tab.finger_up(finger: 2)
        }
      }
    }

    wait(1s)
    is_on = not is_on
    expect is_pressed(tab, "Sound") == is_on
  }
}

test "a finger that strays and comes back, or whose touch is interrupted, presses nothing" {
  tab = open_tablet()
  tab.finger_down(css("#water"), 20.0, 300.0)
  tab.finger_down("Sound", 15.0, 15.0, finger: 2)
  if each(true, false) {
    for y in [90.0, 15.0] { tab.finger_move("Sound", 15.0, y, finger: 2) }
    tab.finger_up(finger: 2)
  } else {
    tab.cancel_touch()
  }

  expect not is_pressed(tab, "Sound")
}

test "the second person can reach the message, and the first lets go even behind a dialog" {
  set_time_limit(120s)
  tab = open_tablet()
  gold = newest(tab)
  touch(tab, "Dunk")
  (x, y) = position(tab, gold)
  tab.finger_down(css("#water"), x, y)
  for label in ["2. Hide", "Your message"] { touch(tab, label) }
  expect tab.is_focused("Your message")
  touch(tab, "Send it")
  wait(2s)
  expect opacity(tab, gold) < 0.5 and tab.is_visible("Send this flower")
  tab.finger_up()
  wait(3s)
  expect opacity(tab, gold) >= 0.75 and tab.is_visible("Send this flower")
}

test "the second half of a double tap doesn't answer a question that has come up under it" {
  set_time_limit(120s)
  tab = open_tablet()
  tab.resize(844, 390)
  lift_out(tab, 2)
  tab.click("Keep")
  choose(tab, 1)
  tab.finger_down(css(".large"), 30.0, 30.0)
  spot = tab.bounding_box("Throw away")
  touch(tab, "Throw away")
  expect tab.bounding_box("Throw it away").overlaps(spot)
  wait(100ms)
  touch(tab, "Throw it away")
  expect places(tab).size == 1
  wait(1s)
  touch(tab, "Throw it away")
  expect places(tab).is_empty()
}
