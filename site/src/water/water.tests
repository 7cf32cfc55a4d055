import test_tabs { css, wait }
import ../reading { newest, open_page, shut_sides }

with test_tabs

test "the page opens on three flowers, of which one is open and one is shut" {
  tab = open_page()
  expect tab.count(css(".afloat")) == 3
  expect shut_sides(tab, newest(tab), 0).size == 6
}

test "floating a flower folds the rest of it, and then it opens" {
  tab = open_page()
  tab.click("Float it")
  wait(4s)
  expect tab.count(css(".afloat")) == 4
  expect shut_sides(tab, newest(tab), 0).size == 6
  wait(25s)
  expect shut_sides(tab, newest(tab), 0).is_empty()
}

test "a double click floats one flower" {
  tab = open_page()
  for label in ["3. Fold", "Fold the rest"] { tab.click(label) }
  wait(4s)
  tab.double_click("Float it")
  wait(5s)
  expect tab.count(css(".afloat")) == 4
}

test "a flower that's opened again while it's being folded stays on the table" {
  tab = open_page()
  tab.click("Float it")
  tab.click("Unfold one")
  wait(5s)
  expect tab.count(css(".afloat")) == 3 and tab.is_visible("11 of 12 folded")
}
