import test_tabs { css, open_tab, wait }
import ../reading { is_drawn_over, shut_sides }

with test_tabs

test "petals fold in the order that they're pressed, and a second press does nothing" {
  tab = open_tab("/")
  for number in [5, 2, 3] { tab.click("Fold inner petal {number}") }
  tab.press_in("Fold inner petal 1", "enter")
  tab.press("enter")
  wait(2s)
  expect tab.is_visible("4 of 12 folded")
  expect tab.texts(css(".handle text")) == ["4", "2", "3", "1"]
  expect shut_sides(tab, ".mat", 1) == [0, 1, 2, 4] and shut_sides(tab, ".mat", 0).is_empty()
  expect is_drawn_over(tab, ".mat", "1-1", "1-4") and is_drawn_over(tab, ".mat", "1-0", "1-2")
}

test "an outer petal waits for the inner ones, and the page says why" {
  tab = open_tab("/")
  tab.click("Fold outer petal 1")
  expect tab.is_visible("Fold the inner petals first. They’re lying across that crease.")
  expect tab.is_visible("0 of 12 folded")
  for number in 1..=6 { tab.click("Fold inner petal {number}") }
  expect tab.is_visible("Tap the outer petals to fold them in, in any order you like.")
  tab.click("Fold outer petal 1")
  expect tab.is_visible("7 of 12 folded")
}

test "folds are undone from the top of the pile" {
  tab = open_tab("/")
  expect tab.is_disabled("Unfold one") and tab.is_disabled("Unfold all")
  tab.click("Fold the rest")
  expect tab.is_visible("12 of 12 folded") and tab.is_disabled("Fold the rest")
  tab.click("Unfold one")
  wait(3s)
  expect shut_sides(tab, ".mat", 0) == [0, 1, 2, 3, 4]
  tab.click("Unfold all")
  wait(3s)
  expect shut_sides(tab, ".mat", 0).is_empty() and shut_sides(tab, ".mat", 1).is_empty()
}
