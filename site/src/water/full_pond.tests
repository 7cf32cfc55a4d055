import test_tabs { BrowserTab, becomes_true, css, wait }
import ../helpers/acting { set_on_water, write }
import ../helpers/opening { open_page, open_with_gift }
import ../helpers/reading { full_pond, shut_sides }

with test_tabs

fn ids_afloat(tab: BrowserTab) -> List<Text> {
  var ids = List<Text>(), next = ".afloat:not(.afloat ~ *)"
  while tab.count(css(next)) == 1 {
    id = tab.attribute(css(next), "data-id") else panic("a flower has an id")
    ids.push(id)
    next = ".afloat[data-id='{id}'] + .afloat"
  }

  ids
}

test "a seventh message stays on the table, until it's floated again once there's room" {
  set_time_limit(5m)
  tab = open_page()
  tab.set_frame_rate(10)
  tab.click("Card, slow")
  for message in ["one", "two", "three", "four", "five", "six"] {
    write(tab, message)
    tab.click("Float it")
    expect becomes_true(5s, () => tab.is_visible("Tap one petal to change its shape"))
    wait(600ms)
  }

  six = ids_afloat(tab)
  write(tab, "seven")
  tab.click("Float it")
  wait(2500ms)
  expect ids_afloat(tab) == six and six.size == 6
  expect tab.is_visible(full_pond) and shut_sides(tab, ".mat", 0).size == 6

  tab.set_frame_rate(4)
  wait(1m)
  expect tab.texts(css(".afloat .secret text")).join(" ") == "one two three four five six"
  expect not tab.is_visible(full_pond) and shut_sides(tab, ".mat", 0).size == 6
  tab.click("Float it")
  wait(25s)
  expect tab.texts(css(".afloat .secret text")).join(" ") == "two three four five six seven"
}

// Six sky flowers, of five petals in card.
fn open_with_six_shut() -> BrowserTab {
  code = "15120.422222.."
  tab = open_with_gift(code)
  for _ in 0..5 { set_on_water(tab, code) }
  tab
}

test "a gift's offer stays up while the pond is full, however it's closed" {
  set_time_limit(120s)
  tab = open_with_six_shut()
  six = ids_afloat(tab)
  set_on_water(tab, "16103.0555555.012345.V2UgZ290IGEgcHVwcHk")
  expect ids_afloat(tab) == six and six.size == 6

  // A browser lets a page ignore one Escape, and closes the dialog itself at the second.
  for _ in 0..3 { tab.press("escape") }
  tab.point_at(css("dialog"), -20.0, -20.0)
  tab.pointer_down()
  tab.pointer_up()
  expect tab.has_text(css("dialog[open]"), full_pond) and ids_afloat(tab) == six
  expect tab.texts(css(".place .name")) == ["Sky flower"]

  expect becomes_true(30s, () => not tab.has_text(css("dialog[open]"), full_pond))
  wait(5s)
  expect ids_afloat(tab) == six
  tab.click("Set it on the water")
  expect tab.count(css("dialog")) == 0 and tab.texts(css(".close-up h2")) == ["Rose flower"]
  expect ids_afloat(tab)[..5] == six[1..]
}

test "the words go when a flower is lifted out, and don't come back when the pond fills again" {
  set_time_limit(120s)
  tab = open_with_six_shut()
  expect not tab.is_visible(full_pond)
  for label in ["1 layer", "Float it"] { tab.click(label) }
  expect becomes_true(3s, () => tab.is_visible(full_pond))
  tab.click("Lift out")
  wait(1s)
  expect not tab.is_visible(full_pond) and ids_afloat(tab).size == 5
  tab.click("Float it")
  expect not tab.is_visible(full_pond) and ids_afloat(tab).size == 6
}
