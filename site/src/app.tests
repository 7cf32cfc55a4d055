import test_tabs { css, wait }
import ./reading { open_page }

with test_tabs

test "on a phone, nothing sticks out, and the page goes to the table and back to the pond" {
  tab = open_page()
  tab.resize(340, 640)
  tab.click("Make one")
  wait(1s)
  expect 0.0 <= tab.bounding_box(css(".mat")).y < 100.0
  for step in ["3 layers", "2. Hide", "3. Fold"] {
    tab.click(step)
    expect not tab.overflows_horizontally(css("html"))
      and not tab.overflows_horizontally(css("#table"))
  }

  tab.click("Float it")
  wait(6s)
  expect tab.bounding_box(css("#water")).y >= -1.0
}

test "nothing that's pressed at random breaks the page" {
  set_time_limit(120s)
  open_page().run_random_steps(60)
}
