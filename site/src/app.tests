import test_tabs { BrowserTab, becomes_true, css, open_blank_tab, wait }
import ./helpers/acting { finish, float, send_from, set_on_water, wait_until_lifting, write }
import ./helpers/gifts { puppy_in_card, quick_gift }
import ./helpers/opening { open_page }
import ./helpers/reading { came_free, is_on_screen, places }

with test_tabs

test "README.md's first flower opens as it says" {
  set_time_limit(120s)
  tab = open_page()
  expect tab.count(css(".afloat")) == 3
  for label in ["1 layer", "Newsprint, quick"] { tab.click(label) }
  write(tab, "We got a puppy")
  expect tab.texts(css(".mat .secret text")) == ["We got a", "puppy"]
  finish(tab, "Float it")
  expect tab.has_text(css(".news"), "Water is creeping toward petal 6.")
  wait_until_lifting(tab, 6)
  expect becomes_true(10s, () => tab.is_visible("Wide open! It says “We got a puppy”"))
  expect came_free(tab) == "6 5 4 3 2 1" and tab.texts(css(".caption")) == ["We got a puppy"]
}

test "on a phone, nothing sticks out, and the page goes to the table and back to the pond" {
  set_time_limit(120s)
  tab = open_page()
  tab.resize(340, 640)
  tab.click("Make one")
  wait(1s)
  expect 0.0 <= tab.bounding_box(css(".mat")).y < 100.0
  for step in ["3 layers", "2. Hide", "3. Fold"] {
    tab.click(step)
    expect not tab.overflows_horizontally(css("html"))
      and not tab.overflows_horizontally(css("#table"))
  }

  tab.click("Float it")
  wait(6s)
  expect tab.bounding_box(css("#water")).y >= -1.0
}

test "on a phone, the page goes to the pond for a gift too" {
  tab = open_page()
  tab.resize(340, 640)
  tab.click("Make one")
  wait(1s)
  set_on_water(tab, "15123.422222.14203.SGk")
  wait(1s)
  expect tab.bounding_box(css("#water")).y >= -1.0
}

fn shows_pond_and_news(tab: BrowserTab, width: Int, height: Int) -> Bool {
  ["#water", ".news", ".flick-hint"].all(part => is_on_screen(tab, part, width, height))
}

test "a gift's link leads to the pond and its news, on a small upright phone" {
  set_time_limit(120s)
  (width, height) = each((340, 640), (360, 640), (375, 667), (390, 664), (390, 800))
  tab = open_blank_tab()
  tab.resize(width, height)
  tab.set_frame_rate(5)
  set_on_water(tab, puppy_in_card)
  wait(2s)
  expect shows_pond_and_news(tab, width, height)
}

test "so does every way onto the water, wherever the page was scrolled to and the focus was" {
  set_time_limit(5m)
  (width, height) = each((340, 640), (390, 664), (568, 320))
  tab = open_page()
  tab.resize(width, height)
  for turn, way in ["button", "escape", "outside", "shelf", "table"] {
    for is_scrolled in [false, true] {
      tab.reload()
      if is_scrolled { tab.click("Shelf") } else { tab.scroll_by(css("html"), 0.0, -5000.0) }
      gift = quick_gift("Happy birthday to the best grandma, {turn} {is_scrolled}")
      if way != "table" { tab.visit("/#flower={gift}") }
      match way {
        "button" => tab.click("Set it on the water")
        "escape" => tab.press("escape")
        "outside" => {
          tab.point_at(css("dialog"), -5.0, 30.0)
          tab.pointer_down()
          tab.pointer_up()
        }
        "shelf" => {
          tab.click("Keep for later")
          float(tab, places(tab).size)
        }
        else => finish(tab, "Float it")
      }

      wait(2s)
      expect tab.count(css("dialog")) == 0 and shows_pond_and_news(tab, width, height)
    }
  }
}

test "the fullest close-up fits its box, on any screen" {
  set_time_limit(120s)
  tab = open_page()
  for label in ["3 layers", "8 petals", "Newsprint, quick", "Float it"] { tab.click(label) }
  wait(40s)
  expect tab.count(css(".order li")) == 24
  for (width, height) in [(340, 640), (700, 900), (844, 390), (1000, 700), (1280, 720)] {
    tab.resize(width, height)
    expect not tab.overflows_horizontally(css(".close-up"))
    expect tab.bounding_box(css(".report")).height <= tab.bounding_box(css(".close-up")).height
  }
}

test "nothing that's pressed at random breaks the page" {
  set_time_limit(120s)
  open_page().run_random_steps(60)
}

test "on a phone that's held sideways, the pond and its news are on the screen together" {
  tab = open_page()
  tab.resize(844, 390)
  wait(1s)
  expect is_on_screen(tab, "#water", 844, 390) and is_on_screen(tab, ".news", 844, 390)
}

test "so are the pond, its buttons and the longest news, on any screen, once a flower is floated" {
  set_time_limit(5m)
  tab = open_page()
  for label in ["3 layers", "Newsprint, quick"] { tab.click(label) }
  write(tab, "Happy birthday to the best grandma in the world")
  gift = send_from(tab)
  screens = [
    (568, 320), (667, 375), (844, 390), (932, 430), (1280, 500), (900, 520),
    (340, 640), (390, 800), (700, 900), (1000, 520), (1280, 720),
  ]
  for (width, height) in screens {
    tab.resize(width, height)
    tab.visit(gift)
    tab.click("Set it on the water")

    // The first stays, and is brought back to the close-up once it's open.
    if width == 568 {
      wait(25s)
    } else {
      for label in ["Lift out", "Lift it out"] { tab.click(label) }
    }

    wait(1s)
    expect tab.has_text(css(".news"), "in the world")
    expect shows_pond_and_news(tab, width, height)
    expect not tab.bounding_box(css(".sound")).overlaps(tab.bounding_box(css(".tools > div")))
  }
}
