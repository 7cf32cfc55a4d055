import test_tabs { css, wait }
import ../helpers/acting { press_on, write }
import ../helpers/opening { open_page }
import ../helpers/reading { is_pressed, newest, shut_sides, stain_on }

with test_tabs

test "the page opens on three flowers, of which one is open and one is shut" {
  tab = open_page()
  expect tab.count(css(".afloat")) == 3
  expect shut_sides(tab, newest(tab), 0).size == 6
}

test "floating a flower folds the rest of it, and then it opens" {
  set_time_limit(120s)
  tab = open_page()
  tab.click("Float it")
  wait(4s)
  expect tab.count(css(".afloat")) == 4
  expect shut_sides(tab, newest(tab), 0).size == 6
  wait(25s)
  expect shut_sides(tab, newest(tab), 0).is_empty()
}

test "a double click floats one flower" {
  tab = open_page()
  for label in ["3. Fold", "Fold the rest"] { tab.click(label) }
  wait(4s)
  tab.double_click("Float it")
  wait(5s)
  expect tab.count(css(".afloat")) == 4
}

test "a flower that's opened again while it's being folded stays on the table" {
  tab = open_page()
  tab.click("Float it")
  tab.click("Unfold one")
  wait(5s)
  expect tab.count(css(".afloat")) == 3 and tab.is_visible("11 of 12 folded")
}

test "the stain spreads from nothing as the water creeps in" {
  tab = open_page()
  expect tab.count(css("{newest(tab)} .stain")) == 0
  blot = css("{newest(tab)} clipPath circle")

  // It lands after 0.6 s. From then on, the square of its radius grows by 6,250 a second.
  for radius in [79.0, 112.0, 137.0] {
    wait(if radius == 79.0 { 1600ms } else { 1s })
    expect (tab.attribute(blot, "r")?.to_float() else 0.0).is_near(radius, 9.0)
  }
}

test "a message is written out on the water, but only once its flower is open" {
  set_time_limit(120s)
  tab = open_page()
  for label in ["1 layer", "Newsprint, quick"] { tab.click(label) }
  write(tab, "Good night, little frog, and sleep well")
  tab.click("Float it")
  wait(5s)
  expect tab.count(css(".afloat")) == 4 and tab.count(css(".caption")) == 0
  wait(12s)
  expect tab.texts(css(".caption")) == ["Good night, little frog, and sleep well"]

  // It stays in view when its flower is dragged into a corner.
  press_on(tab, newest(tab))
  tab.point_at(css("#water"), 895.0, 790.0)
  wait(3s)
  (caption, water) = (tab.bounding_box(css(".caption")), tab.bounding_box(css("#water")))
  expect -150.0 < caption.x + caption.width - (water.x + water.width) < 1.0
  expect -150.0 < caption.y + caption.height - (water.y + water.height) < 1.0
}

test "the sound is off until it's asked for, and the pond goes on with it" {
  tab = open_page()
  expect tab.attribute("Sound", "aria-pressed") == "false"
  tab.click("Sound")
  wait(5s)
  expect is_pressed(tab, "Sound") and tab.count(css(".order li")) > 0
  expect tab.browser_messages().is_empty()
}

test "the inner sheet shows no stain until water has soaked through the outer one" {
  tab = open_page()
  for label in ["3. Fold", "Fold the rest"] { tab.click(label) }
  wait(4s)
  tab.click("Float it")
  inner_blot = css("{newest(tab)} clipPath[id$='-1'] circle")

  // It lands after 0.6 s, and soaking through takes 2.2 s more.
  wait(2400ms)
  expect tab.count(inner_blot) == 0
  wait(800ms)
  expect tab.count(inner_blot) == 1
}

test "a flower that's wet through is plainly darker than a dry one, and more so once it's splashed" {
  tab = open_page()
  oldest = ".afloat[data-id='1']"
  expect tab.attribute(css("{oldest} [data-place='0-0'] .stain"), "clip-path") is none
  expect stain_on(tab, newest(tab)) == 0.0 and stain_on(tab, oldest) == 0.38
  tab.click("Splash")
  tab.press_in("Rose-Ivory flower", "enter")
  expect stain_on(tab, oldest) == 0.44
}
