import test_tabs { BrowserTab, becomes_true, css, wait }
import ../helpers/acting { lift_out, tab_to }
import ../helpers/opening { open_page, open_with_gift }
import ../helpers/reading { came_free, newest, shut_sides }

with test_tabs

fn news(tab: BrowserTab) -> Text { tab.texts(css(".news")).join("") }

fn numbers(tab: BrowserTab, stage: Str) -> List<Text> { tab.texts(css(".marker.{stage} text")) }

// Folds one layer of five, in an order that's neither clockwise nor the page's own.
fn float_five(tab: BrowserTab) {
  for label in ["1 layer", "5 petals", "3. Fold"] { tab.click(label) }
  for number in [2, 5, 3, 1, 4] { tab.click("Fold petal {number}") }
  wait(2s)
  tab.click("Float it")
}

test "the petal that was folded last is the first that's seen to open, and so on down" {
  set_time_limit(120s)
  tab = open_page()
  float_five(tab)
  flower = newest(tab)
  for still_shut in [[0, 1, 2, 4], [1, 2, 4], [1, 4], [1], []] {
    expect becomes_true(9s, () => shut_sides(tab, flower, 0) == still_shut)
  }

  expect becomes_true(2s, () => news(tab) == "Wide open! There’s a sun inside.")
  expect came_free(tab) == "5 4 3 2 1"
}

test "the news agrees with the sheet that's laid flat" {
  set_time_limit(120s)
  tab = open_page()
  float_five(tab)
  expect news(tab) == "Gently does it…" and numbers(tab, "dry").size == 5
  expect becomes_true(2s, () => news(tab).starts_with("Water is creeping toward petal 5."))
  expect becomes_true(15s, () => news(tab) == "Petal 3 is lifting. 2 creases are straining.")
  expect numbers(tab, "straining") == ["1", "2"] and numbers(tab, "opening") == ["3"]
  expect numbers(tab, "free") == ["4", "5"] and came_free(tab) == "5 4"
}

test "the close-up follows the flower that was touched, through its eight splashes to limp" {
  tab = open_page()
  expect tab.is_visible("Gold flower")
  tab.click("Splash")
  var conditions = List<Text>()
  for _ in 0..8 {
    tab.press_in("Rose-Ivory flower", "enter")
    conditions.extend(tab.texts(css(".sogginess")))
  }

  expect tab.texts(css(".close-up h2")) == ["Rose-Ivory flower"]
    and tab.count(css(".sheets svg")) == 3
  expect conditions.join(" ") == "wet wet wet soggy soggy soggy soggy limp"
  expect news(tab) == "It has gone limp. There’s a sun inside."
}

test "flowers can be lifted out until the pond is empty, and then floated again" {
  tab = open_page()
  lift_out(tab, 3)
  expect tab.count(css(".afloat")) == 0
  expect news(tab) == "The pond is empty. Fold a flower, and float it."
  float_five(tab)
  expect tab.texts(css(".close-up h2")) == ["Rose flower"]
}

test "each number is on the petal that was folded in that turn" {
  tab = open_page()
  float_five(tab)
  wait(1s)
  sheet = tab.bounding_box(css(".sheets svg"))
  middle = point(sheet.x + sheet.width / 2.0, sheet.y + sheet.height / 2.0)

  // Petal 1 is at the top, and each of the others is 72 degrees further round.
  petals = tab.bounding_boxes(css(".marker circle")).map(box => {
    out = point(box.x + box.width / 2.0, box.y + box.height / 2.0) - middle
    (out.x.atan2(-out.y).to_degrees() / 72.0).round().floor_mod(5.0) + 1.0
  })

  expect tab.texts(css(".marker text")) == ["1", "2", "3", "4", "5"]
  expect petals == [2.0, 5.0, 3.0, 1.0, 4.0]
}

test "the oldest flower can be lifted out with the keyboard" {
  tab = open_page()
  tab.press_in("Rose-Ivory flower", "enter")
  tab_to(tab, "Lift out")
  tab.press("enter")
  expect not tab.is_visible("Rose-Ivory flower") and tab.is_visible("Gold flower")
}

test "whichever flower a key was used on stays in the close-up, all the way to its buttons" {
  flower = each("Rose-Ivory flower", "Violet-Sky flower", "Gold flower")
  tab = open_page()
  tab.focus("Send it")
  tab_to(tab, flower)
  tab.press(each("enter", "left"))
  for button in ["Send a copy", "Lift out"] {
    tab_to(tab, button)
    expect tab.texts(css(".close-up h2")) == [flower]
  }
}

test "a flower is dry until it lands, damp while it has only floated, and wet once it's splashed" {
  tab = open_page()
  expect tab.texts(css(".sogginess")) == ["dry"]
  wait(1s)
  expect tab.texts(css(".sogginess")) == ["damp"]
  wait(12s)
  expect tab.texts(css(".sogginess")) == ["damp"]
  tab.click("Splash")
  tab.press_in("Gold flower", "enter")
  expect tab.texts(css(".sogginess")) == ["wet"]
}

test "the close-up shows the longest name whole, on any screen" {
  set_time_limit(120s)
  tab = open_with_gift("16320.500000030000001000000..")
  expect tab.texts(css(".close-up h2")) == ["Violet-Ivory-Coral flower"]
  for (width, height) in [
    (844, 390), (568, 320), (340, 640), (700, 900), (1000, 520), (1280, 720),
  ] {
    tab.resize(width, height)
    expect not tab.overflows_horizontally(css(".close-up, .close-up header, .close-up h2"))
  }
}
