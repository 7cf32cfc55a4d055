// One person's taps, while another has a finger on the water.
import test_tabs { BrowserTab, becomes_true, css, open_blank_tab, wait }
import ./reading { newest, position }
import ./shelf/helpers { places }

with test_tabs

fn open_tablet(browser: Str = "tab") -> BrowserTab {
  tab = open_blank_tab(browser: browser)
  tab.add_touch_screen()
  tab.resize(1024, 768)
  tab.visit("/")
  tab.set_frame_rate(10)
  wait(1s)
  tab
}

// The second finger lands on the middle of something, slides up by `slide` pixels, and lifts.
fn touch(tab: BrowserTab, target: Str, slide: F64 = 0.0) {
  over = css(if tab.count(css("dialog")) == 0 { "main" } else { "dialog" })
  (box, corner) = (tab.bounding_box(target), tab.bounding_box(over))
  (x, y) = (box.x + box.width / 2.0 - corner.x, box.y + box.height / 2.0 - corner.y)
  tab.finger_down(over, x, y, finger: 2)
  if slide != 0.0 { tab.finger_move(over, x, y - slide, finger: 2) }
  tab.finger_up(finger: 2)
}

fn is_pressed(tab: BrowserTab, label: Str) -> Bool {
  tab.attribute(label, "aria-pressed") == "true"
}

// Whether a flower comes to the first finger, once that has moved to this spot.
fn follows(tab: BrowserTab, flower: Str, x: F64, y: F64) -> Bool {
  tab.finger_move(css("#water"), x, y)
  wait(2s)
  at = position(tab, flower)
  at.0.is_near(x, 25.0) and at.1.is_near(y, 25.0)
}

test "while one person holds a flower, the other's taps act, and the flower is still held" {
  set_time_limit(120s)
  tab = open_tablet()
  gold = newest(tab)
  (x, y) = position(tab, gold)
  tab.finger_down(css("#water"), x, y)
  touch(tab, "Sound")
  expect is_pressed(tab, "Sound")
  for label in ["3. Fold", "Fold inner petal 1"] { touch(tab, label) }
  expect tab.is_visible("1 of 12 folded")
  touch(tab, "Splash")
  expect is_pressed(tab, "Splash") and follows(tab, gold, 320.0, 330.0)
  touch(tab, "Keep it", slide: 120.0)
  wait(4s)
  expect places(tab).is_empty() and tab.is_visible("1 of 12 folded")
  touch(tab, "Float it")
  expect becomes_true(5s, () => tab.count(css(".afloat")) == 4)
  tab.finger_up()
  touch(tab, "Sound")
  expect not is_pressed(tab, "Sound")
}
