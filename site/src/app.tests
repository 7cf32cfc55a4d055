import test_tabs { css, open_tab }

test "the page draws a lotus of twelve petals round a sun" with test_tabs {
  tab = open_tab("/")
  expect tab.count(css(".petal")) == 12 and tab.count(css("[data-secret=sun]")) == 1
}
