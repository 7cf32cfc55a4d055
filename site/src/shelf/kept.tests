import test_tabs { css, wait }
import ../helpers/acting { choose, lift_out }
import ../helpers/opening { open_page }
import ../helpers/reading { lies_open, lies_shut, place, places, stain_on, unsaved }

with test_tabs

test "a flower from the pond keeps its label, counts down and pales until it's dry" {
  set_time_limit(120s)
  (splashes, label, seconds, stain) =
    each((0, "damp", 10, 0.38), (1, "wet", 20, 0.44), (4, "soggy", 30, 0.5), (8, "limp", 40, 0.56))
  tab = open_page()
  lift_out(tab, 2)
  tab.click("Splash")
  for _ in 0..splashes { tab.press_in("Rose-Ivory flower", "enter") }
  tab.click("Keep")
  expect tab.count(css(".afloat")) == 0 and lies_open(tab, place(1))
  expect places(tab) == ["Rose-Ivory flower {label}, {seconds} s left"]
  expect stain_on(tab, place(1)) == stain

  wait(1s * (seconds / 2) + 500ms)
  expect stain_on(tab, place(1)) == stain / 2.0
  wait(1s * (seconds / 2 - 1))
  expect places(tab) == ["Rose-Ivory flower {label}, 1 s left"]
  wait(600ms)
  expect places(tab) == ["Rose-Ivory flower dry"] and stain_on(tab, place(1)) == 0.0
}

test "a flower that comes out half open lies shut, and dries in every tab" {
  set_time_limit(120s)
  (tab, other) = (open_page(), open_page())
  wait(2500ms)
  lift_out(tab, 1)
  expect tab.count(css(".afloat .secret .night")) == 1 and not tab.has_text(css(".news"), "Wide")
  tab.click("Keep")
  wait(4500ms)
  for it in [tab, other] {
    expect places(it) == ["Violet-Sky flower damp, 6 s left"] and lies_shut(it, place(1))
    choose(it, 1)
    expect lies_shut(it, ".large") and stain_on(it, ".large") == 0.23
  }
}

test "a flower that can't be saved stays afloat" {
  tab = open_page()
  tab.set_storage_full(true)
  tab.click("Keep")
  expect tab.is_visible(unsaved) and tab.count(css(".afloat")) == 3 and places(tab).is_empty()
}
