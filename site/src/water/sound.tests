import test_tabs { becomes_true, css, wait }
import ../reading { open_page }

type Listener {}

Listener is Speaker {
  fn play(self, _from: F64, _to: F64, _loudness: F64, _seconds: F64) {}
}

test "a landing, a splash and an opening make sounds only while Sound is on"
    with test_tabs, Speaker = Listener {} {
  set_time_limit(120s)
  presses = each(0, 1, 2)
  tab = open_page()
  for _ in 0..3 { tab.click("Lift out") }
  for _ in 0..presses { tab.click("Sound") }

  // Turning it on plays a chime, of two tones.
  var heard = if presses == 0 { 0 } else { 2 }
  expect Speaker.play.calls.size == heard

  for label in ["1 layer", "Newsprint, quick", "Float it"] { tab.click(label) }
  wait(3s)
  tab.click("Splash")
  tab.press_in("Rose flower", "enter")
  expect becomes_true(20s, () => tab.has_text(css(".news"), "Wide open!"))

  // That's two plops, and a chime for each of six petals.
  if presses == 1 { heard += 2 + 6 * 2 }
  expect Speaker.play.calls.size == heard
}
