import test_tabs { becomes_true, css, wait }
import ../helpers/opening { open_page, open_with_gift }
import ../helpers/reading { shut_sides }

with test_tabs

test "the pond waits while its tab is hidden, so that nobody misses an opening" {
  set_time_limit(120s)
  tab = open_with_gift("16110.0000000..")
  wait(1s)
  tab.hide()
  wait(1m)
  tab.show()

  // The first frames are the ones that would make up for lost time.
  wait(600ms)
  expect tab.is_visible("None has come free yet") and shut_sides(tab, ".afloat", 0).size == 6
  expect becomes_true(20s, () => tab.is_visible("Wide open! There’s a sun inside."))
}

test "the fish keep still for someone who has asked for less motion" {
  is_reduced = each(false, true)
  tab = open_page()
  tab.set_reduced_motion(is_reduced)
  tab.reload()
  wait(1s)
  before = tab.attribute(css(".fish-0"), "transform")
  wait(1s)
  expect (tab.attribute(css(".fish-0"), "transform") == before) == is_reduced
}
