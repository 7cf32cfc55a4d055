import test_tabs { becomes_true, css, wait }
import ../helpers/acting { let_it_open, lift_out, wait_until_lifting }
import ../helpers/gifts { puppy_in_card }
import ../helpers/opening { open_page, open_with_gift }
import ../helpers/reading { came_free, shut_sides }

type Listener {}

Listener is Speaker {
  fn play(self, _from: F64, _to: F64, _loudness: F64, _seconds: F64) {}
}

test "a landing, a splash and an opening make sounds only while Sound is on"
    with test_tabs, Speaker = Listener {} {
  set_time_limit(120s)
  presses = each(0, 1, 2)
  tab = open_page()
  lift_out(tab, 3)
  for _ in 0..presses { tab.click("Sound") }

  // Turning it on plays a chime, of two tones.
  var heard = if presses == 0 { 0 } else { 2 }
  expect Speaker.play.calls.size == heard

  for label in ["1 layer", "Newsprint, quick", "Float it"] { tab.click(label) }
  wait(3s)
  tab.click("Splash")
  tab.press_in("Rose flower", "enter")
  expect becomes_true(20s, () => tab.has_text(css(".news"), "Wide open!"))

  // That's two plops, and a chime for each of six petals.
  if presses == 1 { heard += 2 + 6 * 2 }
  expect Speaker.play.calls.size == heard
}

test "a dunk plops, but a finger on the water and a flower that's lifted out don't"
    with test_tabs, Speaker = Listener {} {
  tab = open_page()
  lift_out(tab, 2)
  tab.click("Sound")
  heard = Speaker.play.calls.size
  tab.point_at(css("#water"), 20.0, 300.0)
  tab.pointer_down()
  tab.point_at(css("#water"), 20.0, 500.0)
  tab.pointer_up()
  wait(1s)
  expect tab.count(css(".ripple")) >= 2 and Speaker.play.calls.size == heard
  tab.click("Dunk")
  tab.press_in("Rose-Ivory flower", "enter")
  wait(1s)
  lift_out(tab, 1)
  expect tab.count(css(".afloat")) == 0 and Speaker.play.calls.size == heard + 1
}

test "a petal that's pressed three times comes free and chimes once, and is then left alone"
    with test_tabs, Speaker = Listener {} {
  set_time_limit(120s)
  tab = open_with_gift(puppy_in_card)
  tab.set_frame_rate(20)
  tab.click("Sound")
  wait_until_lifting(tab, 6)
  heard = Speaker.play.calls.size
  for _ in 0..3 {
    tab.click("Flick petal 6")
    wait(100ms)
  }

  wait(300ms)
  expect came_free(tab) == "6" and Speaker.play.calls.size == heard + 2

  tab.set_frame_rate(5)
  let_it_open(tab)
  wait(5s)
  tab.click("Flick petal 6")
  for _ in 0..9 {
    wait(200ms)
    expect tab.is_visible("Petal 6 is already free.") and shut_sides(tab, ".afloat", 0).is_empty()
  }

  wait(1200ms)
  expect not tab.is_visible("Petal 6 is already free.") and tab.count(css(".ripple")) == 0
  expect tab.count(css(".order li")) == 6 and Speaker.play.calls.size == heard + 6 * 2
}

test "two petals that are flicked free in the same instant chime once each"
    with test_tabs, Speaker = Listener {} {
  set_time_limit(120s)

  // These are eight stubs of card.
  tab = open_with_gift("18120.055555555..")
  tab.set_frame_rate(20)
  tab.click("Sound")
  expect becomes_true(20s, () => tab.count(css(".marker.opening")) >= 2)
  heard = Speaker.play.calls.size
  lifting = tab.texts(css(".marker.opening text"))
  for number in lifting { tab.click("Flick petal {number}") }
  expect becomes_true(500ms, () => tab.count(css(".order li")) > 0)
  expect tab.count(css(".order li")) == lifting.size
  expect Speaker.play.calls.size == heard + 2 * lifting.size
}
