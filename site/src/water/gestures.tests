import test_tabs { BrowserTab, css, wait }
import ../helpers/acting { lift_out, press_on }
import ../helpers/opening { open_page, open_touch_screen, open_with_gift }
import ../helpers/reading { corners_of, matrix_of, newest, numbers_in, opacity, position }

with test_tabs

const water = css("#water")
const oldest = ".afloat[data-id='1']"

test "a flower follows a drag, and is left alone once it's let go" {
  tab = open_page()
  wait(1s)
  press_on(tab, oldest)
  tab.point_at(water, 220.0, 200.0)
  wait(2s)
  (x, y) = position(tab, oldest)
  expect x.is_near(220.0, 15.0) and y.is_near(200.0, 15.0)
  tab.pointer_up()
  tab.point_at(water, 800.0, 200.0)
  wait(1s)
  expect position(tab, oldest).0 < 260.0 and opacity(tab, oldest) == 1.0
}

test "a flower stays under while it's held, and comes up limp" {
  tab = open_page()
  outline = css("{oldest} [data-place='0-0'] .paper")
  crisp = tab.attribute(outline, "d")
  tab.click("Dunk")
  press_on(tab, oldest)
  wait(4s)
  expect opacity(tab, oldest) < 0.4
  tab.pointer_up()
  wait(3s)
  expect opacity(tab, oldest) == 0.75 and opacity(tab, newest(tab)) == 1.0
  expect tab.attribute(outline, "d") != crisp
}

test "leaving the window lets go of a flower" {
  tab = open_page()
  tab.click("Dunk")
  press_on(tab, oldest)
  wait(600ms)
  tab.hide()
  tab.show()
  wait(4s)
  expect 0.85 < opacity(tab, oldest) < 0.95
}

test "a press between a flower's petals picks it for the close-up" {
  tab = open_page()
  (x, y) = position(tab, oldest)
  tab.point_at(water, x + 118.0, y - 49.0)
  tab.pointer_down()
  expect tab.texts(css(".close-up h2")) == ["Rose-Ivory flower"]
}

// Presses just inside the tip of a petal such as "0-3", on the only flower, where it's drawn.
fn press_on_tip(tab: BrowserTab, place: Str) {
  petal = ".afloat [data-place='{place}']"
  tip = corners_of(tab, "{petal} .paper").max_by(it => it.length()) else panic("no outline")
  pixels_per_unit = tab.bounding_box(water).width / numbers_in(tab, ".surface", "viewBox")[2]
  out = matrix_of(tab, petal).move(tip * 0.92) * pixels_per_unit
  (x, y) = position(tab, ".afloat")
  tab.point_at(water, x + out.x, y + out.y)
  tab.pointer_down()
}

test "a flower can be dunked by a petal that's longer than the rest" {
  tab = open_with_gift("18100.045555555..")
  wait(20s)
  tab.click("Dunk")
  press_on_tip(tab, "0-0")
  wait(1s)
  expect opacity(tab, ".afloat") < 0.5
}

// A press that misses makes a ripple.
test "every petal that's drawn can be taken hold of, whatever the flower's shapes" {
  set_time_limit(120s)
  (code, sides, sheets) = each(
    ("16100.0012345..", 6, 1),
    ("15200.055555004040..", 5, 2),
    ("15300.055555055555044444..", 5, 3),
  )
  tab = open_with_gift(code)
  wait(30s)
  for at in 0..sides * sheets {
    press_on_tip(tab, "{at / sides}-{at % sides}")
    tab.pointer_up()
    expect tab.count(css(".ripple")) == 0
  }

  tab.point_at(water, 20.0, 300.0)
  tab.pointer_down()
  expect tab.count(css(".ripple")) == 1
}

// Puts finger 1 on the oldest flower, and finger 2 on the newest.
fn dunk_with_two_fingers() -> (BrowserTab, List<Text>) {
  tab = open_touch_screen(1280, 800)
  wait(1s)
  tab.click("Dunk")
  flowers: List<Text> = [oldest, newest(tab)]
  for at, flower in flowers {
    (x, y) = position(tab, flower)
    tab.finger_down(water, x, y, finger: at + 1)
  }

  (tab, flowers)
}

test "two fingers dunk two flowers, which come up when the touches are interrupted" {
  (tab, flowers) = dunk_with_two_fingers()
  wait(1s)
  expect flowers.all(it => opacity(tab, it) < 0.5)
  tab.cancel_touch()
  wait(3s)
  expect flowers.all(it => 0.8 < opacity(tab, it) < 0.95)
}

test "lifting one of the fingers lets go of its flower alone" {
  (tab, flowers) = dunk_with_two_fingers()
  wait(600ms)
  tab.finger_up(finger: 1)
  wait(2s)
  expect opacity(tab, flowers[0]) > 0.85 and opacity(tab, flowers[1]) < 0.5
}

test "a ripple spreads from the spot that was pressed, but not by the right button" {
  tab = open_page()
  lift_out(tab, 3)
  wait(3s)
  tab.right_click(css(".surface"))
  expect tab.count(css(".ripple")) == 0
  tab.point_at(water, 700.0, 150.0)
  tab.pointer_down()
  (ring, surface) = (tab.bounding_box(css(".ripple")), tab.bounding_box(water))
  expect (ring.x + ring.width / 2.0 - surface.x).is_near(700.0, 1.0)
  expect (ring.y + ring.height / 2.0 - surface.y).is_near(150.0, 1.0)
}

test "a splash throws drops, and makes the flower that it hits soggier" {
  tab = open_page()
  tab.click("Splash")
  press_on(tab, oldest)
  tab.pointer_up()
  wait(200ms)
  expect tab.count(css(".drop")) == 16
  wait(3s)
  expect tab.count(css(".drop")) == 0 and opacity(tab, oldest) == 0.97
}

test "the keys nudge and dunk the flower that has the focus" {
  tab = open_page()
  wait(1s)
  (_, before) = position(tab, oldest)
  tab.press_in("Rose-Ivory flower", "up")
  wait(1s)
  expect position(tab, oldest).1 < before - 25.0
  tab.click("Dunk")
  tab.press_in("Rose-Ivory flower", "enter")
  wait(400ms)
  expect opacity(tab, oldest) < 0.8
}

test "each arrow nudges a flower its own way, and Space uses the tool as Enter does" {
  set_time_limit(120s)
  tab = open_with_gift("15120.422222..")

  // It's left to open first, since the ripples from its own petals would push it too.
  wait(25s)
  expect tab.has_text(css(".news"), "Wide open!") and tab.count(css(".ripple")) == 0
  for (key, right, down) in [
    ("left", -1.0, 0.0), ("right", 1.0, 0.0), ("up", 0.0, -1.0), ("down", 0.0, 1.0),
  ] {
    (x, y) = position(tab, ".afloat")
    tab.press_in("Sky flower", key)
    wait(3s)
    (to_x, to_y) = position(tab, ".afloat")
    expect (to_x - x).is_near(right * 95.0, 30.0) and (to_y - y).is_near(down * 85.0, 30.0)
  }

  tab.click("Splash")
  tab.press_in("Sky flower", "space")
  expect tab.texts(css(".sogginess")) == ["wet"]
}
