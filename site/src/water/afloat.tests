import random
import test_tabs { BrowserTab, css, wait }
import ../helpers/acting { lift_out, press_on, set_on_water, write }
import ../helpers/gifts { quick_gift }
import ../helpers/opening { open_page, open_with_gift }
import ../helpers/reading { newest }

with test_tabs

const grandma = "Happy birthday to the best grandma in the world"
const puppy = "We are getting a puppy on Saturday"
const pillow = "Look under your pillow tonight"

fn captions(tab: BrowserTab) -> List<Text> { tab.texts(css(".caption")) }

fn touch(tab: BrowserTab, flower: Str) {
  press_on(tab, flower)
  tab.pointer_up()
}

// Floats the three messages on a phone, six seconds apart, and returns their flowers once they've
// settled.
fn float_three(tab: BrowserTab) -> List<Text> {
  tab.resize(390, 800)
  var flowers = List<Text>()
  for message in [grandma, puppy, pillow] {
    write(tab, message)
    tab.click("Float it")
    wait(6s)
    flowers.push(newest(tab))
  }

  wait(34s)
  flowers
}

test "of three messages on a phone, the last that opened or was touched has the one caption" {
  set_time_limit(5m)
  tab = open_page()
  flowers = float_three(tab)
  expect captions(tab) == [pillow] and tab.texts(css(".sogginess")) == ["damp"]
  touch(tab, flowers[0])
  expect captions(tab) == [grandma]
  tab.click("Splash")
  touch(tab, flowers[0])
  expect tab.texts(css(".sogginess")) == ["wet"]
  tab.click("Lift out")
  wait(1s)
  expect captions(tab).is_empty()
}

test "those flowers settle clear of the tools and their hint, whichever way the phone is held" {
  set_time_limit(5m)
  tab = open_page()
  _ = float_three(tab)
  for (width, height) in [(390, 800), (844, 390)] {
    tab.resize(width, height)
    if width > height { wait(15s) }
    flowers = tab.bounding_boxes(css(".afloat"))
    expect flowers.size == 6
    for part in [".tools > div", ".tools > p"] {
      box = tab.bounding_box(css(part))
      expect flowers.count(it => it.overlaps(box)) == 0
    }
  }
}

data Gift { flower: Text, message: Text }

test "the caption follows each opening, touch and lifting out, in any order" {
  set_time_limit(5m)
  var rng = random.new(each(1..=3)), gifts = List<Gift>(), expected = List<Text>()
  tab = open_page()
  for turn in 0..14 {
    if gifts.size < 3 {
      message = if turn % 3 == 1 { "" } else { "No. {turn}" }
      set_on_water(tab, quick_gift(message))
      gifts.push(Gift { flower: newest(tab), message })

      // A touch does nothing for a flower that's still shut.
      tab.press_in(css(newest(tab)), "up")
      expect captions(tab) == expected
      wait(8s)
      if not message.is_empty() { expected = [message] }
    } else {
      at = rng.below(gifts.size)
      Gift { flower, message } = copy gifts[at]
      if rng.below(2) == 0 { touch(tab, flower) } else { tab.press_in(css(flower), "up") }
      if not message.is_empty() { expected = [message] }
      if rng.below(3) == 0 {
        lift_out(tab, 1)
        _ = gifts.remove(at)
        expected.retain(it => it != message)
      }
    }

    expect captions(tab) == expected
  }
}

test "a caption is all in view and off its flower's middle, wherever the flower is held" {
  set_time_limit(5m)
  (width, height) = each((340, 640), (844, 390), (1280, 800))
  tab = open_with_gift(quick_gift(each("Hi", grandma)))
  tab.resize(width, height)
  wait(8s)
  press_on(tab, ".afloat")
  water = tab.bounding_box(css("#water"))
  for (across, down) in [(0.0, 0.0), (1.0, 0.4), (0.5, 0.6), (0.5, 0.8), (0.0, 1.0), (1.0, 1.0)] {
    tab.point_at(css("#water"), (water.width - 1.0) * across, (water.height - 1.0) * down)
    for _ in 0..4 {
      wait(400ms)
      caption = tab.bounding_box(css(".caption"))
      expect not caption.overlaps(tab.bounding_box(css(".afloat .base")))
      expect water.x - 1.0 < caption.x < water.x + water.width - caption.width + 1.0
      expect water.y - 1.0 < caption.y < water.y + water.height - caption.height + 1.0
    }
  }
}
