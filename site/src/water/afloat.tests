import test_tabs { BrowserTab, css, wait }
import ../reading { newest, open_page, position }

with test_tabs

const grandma = "Happy birthday to the best grandma in the world"
const puppy = "We are getting a puppy on Saturday"
const pillow = "Look under your pillow tonight"

fn captions(tab: BrowserTab) -> List<Text> { tab.texts(css(".caption")) }

fn touch(tab: BrowserTab, flower: Str) {
  (x, y) = position(tab, flower)
  tab.point_at(css("#water"), x, y)
  tab.pointer_down()
  tab.pointer_up()
}

// Floats the three messages on a phone, six seconds apart, and returns their flowers once they've
// settled.
fn float_three(tab: BrowserTab) -> List<Text> {
  tab.resize(390, 800)
  var flowers = List<Text>()
  for message in [grandma, puppy, pillow] {
    tab.click("2. Hide")
    tab.type("Your message", message)
    tab.click("Float it")
    wait(6s)
    flowers.push(newest(tab))
  }

  wait(34s)
  flowers
}

test "of three messages on a phone, the last that opened or was touched has the one caption" {
  set_time_limit(5m)
  tab = open_page()
  flowers = float_three(tab)
  expect captions(tab) == [pillow]
  touch(tab, flowers[0])
  expect captions(tab) == [grandma]
  tab.click("Lift out")
  wait(1s)
  expect captions(tab).is_empty()
}
