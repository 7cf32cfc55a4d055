import test_tabs { BrowserTab, becomes_true, css, wait }
import ../helpers/acting {
  choose, dunk_until_limp, finish, float, keep_in, let_it_open, lift_out, message_on_table,
  throw_away, write,
}
import ../helpers/opening { open_page }
import ../helpers/reading {
  full_pond, lies_open, lies_shut, mentions, offers, place, places, stain_on, unsaved,
}

with test_tabs

fn clear_the_pond(tab: BrowserTab) { lift_out(tab, tab.count(css(".afloat"))) }

test "a kept message is a surprise until it has been floated, and then lies open" {
  set_time_limit(120s)
  tab = open_page()
  write(tab, "Look under your pillow")
  finish(tab, "Keep it")
  expect message_on_table(tab) == ""
  tab.reload()
  other = open_page()
  for it in [tab, other] {
    choose(it, 1)
    expect places(it) == ["Rose-Ivory flower dry"] and lies_shut(it, place(1))
    expect offers(it) == ["Float", "Send", "Throw away"] and not mentions(it, "pillow")
  }

  other.close()
  tab.click("Float")
  expect places(tab) == ["Rose-Ivory flower On the pond"] and tab.count(css(".shelf svg")) == 0
  let_it_open(tab)
  choose(tab, 1)
  expect tab.texts(css(".large")) == ["Rose-Ivory flower On the pond Throw away"]
  for label in ["Close", "Lift out"] { tab.click(label) }
  expect places(tab) == ["Rose-Ivory flower damp, 10 s left"] and lies_open(tab, place(1))
  choose(tab, 1)
  expect tab.texts(css(".large .message")) == ["Look under your pillow"]
}

test "a limp flower dries while the page is closed, and opens again as a new one does" {
  set_time_limit(5m)
  first = open_page()
  clear_the_pond(first)
  first.click("1 layer")
  finish(first, "Float it")
  petal = css(".afloat [data-place='0-0'] .paper")
  crisp = first.attribute(petal, "d")
  let_it_open(first)
  dunk_until_limp(first)
  expect first.attribute(petal, "d") != crisp
  first.click("Keep")
  expect first.count(css(".afloat")) == 0 and places(first) == ["Rose flower limp, 40 s left"]
  wait(30_500ms)
  choose(first, 1)
  expect places(first) == ["Rose flower limp, 10 s left"] and first.is_disabled("Float")
  first.close()

  wait(15s)
  tab = open_page()
  clear_the_pond(tab)
  expect places(tab) == ["Rose flower dry"]
  float(tab, 1)
  expect tab.texts(css(".sogginess")) == ["dry"] and stain_on(tab, ".afloat") == 0.0
  expect lies_shut(tab, ".afloat")
  wait(1s)
  expect tab.texts(css(".sogginess")) == ["damp"] and tab.count(css("clipPath circle")) == 1
  expect tab.count(css(".marker.dry")) >= 3 and tab.count(css(".afloat .crease")) <= 3
  let_it_open(tab)
  expect tab.attribute(petal, "d") == crisp and tab.texts(css(".sogginess")) == ["damp"]
}

test "a full pond refuses a kept flower, and one that makes way goes back to its place" {
  set_time_limit(5m)
  tab = open_page()
  tab.set_frame_rate(10)
  tab.click("Card, slow")
  for _ in 0..2 { finish(tab, "Keep it") }
  clear_the_pond(tab)
  float(tab, 1)
  for _ in 0..5 { finish(tab, "Float it") }
  float(tab, 2)
  expect tab.has_text(css(".large"), full_pond)
  expect places(tab) == ["Rose-Ivory flower On the pond", "Rose-Ivory flower dry"]

  tab.set_frame_rate(4)
  let_it_open(tab)
  tab.click("Float")
  expect places(tab) == ["Rose-Ivory flower damp, 10 s left", "Rose-Ivory flower On the pond"]
  expect lies_open(tab, place(1)) and tab.count(css(".afloat")) == 6
}

test "a flower that has ever opened lies open, though it's taken out shut the next time" {
  set_time_limit(120s)
  tab = open_page()
  lift_out(tab, 2)
  tab.click("Keep")
  wait(10_100ms)
  float(tab, 1)
  tab.click(each("Keep", "Lift out"))
  expect places(tab) == ["Rose-Ivory flower dry"] and lies_open(tab, place(1))
}

test "two tabs can float one flower, and each has it on the pond until it takes it out" {
  set_time_limit(120s)
  (tab, other) = (open_page(), open_page())
  keep_in(tab, "Sky")
  float(tab, 1)
  expect places(other) == ["Sky flower dry"]
  float(other, 1)
  wait(1s)
  other.click("Keep")
  expect places(other) == ["Sky flower damp, 10 s left"]
  expect places(tab) == ["Sky flower On the pond"]
  tab.click("Keep")
  expect places(tab) == ["Sky flower damp, 10 s left"]
}

test "a flower that two tabs have afloat is as wet as the later one to put it back" {
  set_time_limit(120s)
  (splashed, other) = (open_page(), open_page())
  keep_in(splashed, "Sky")
  for tab in [splashed, other] { float(tab, 1) }
  wait(1s)
  splashed.click("Splash")
  splashed.press_in("Sky flower", "enter")
  splashed.click("Keep")
  expect places(splashed) == ["Sky flower wet, 20 s left"]
  other.click("Keep")
  expect places(splashed) == ["Sky flower damp, 10 s left"]
}

test "a flower that's thrown away while it's afloat doesn't come back, unless it's kept again" {
  set_time_limit(120s)
  tab = open_page()
  keep_in(tab, "Sky")
  float(tab, 1)
  throw_away(tab, 1)
  keep_in(tab, "Gold")
  let_it_open(tab)
  expect places(tab) == ["Gold flower dry"] and lies_shut(tab, place(1))
  tab.click("Keep")
  expect places(tab) == ["Gold flower dry", "Sky flower damp, 10 s left"]
}

test "a kept flower stays afloat if its return can't be saved" {
  set_time_limit(120s)
  tab = open_page()
  keep_in(tab, "Sky")
  float(tab, 1)
  tab.set_storage_full(true)
  wait(1s)
  tab.click(each("Keep", "Lift out"))
  expect tab.is_visible(unsaved) and places(tab) == ["Sky flower On the pond"]
}

test "a kept flower that opens and makes way while nothing can be saved is back as it was" {
  set_time_limit(120s)
  tab = open_page()
  keep_in(tab, "Sky")
  clear_the_pond(tab)
  float(tab, 1)
  tab.set_storage_full(true)
  let_it_open(tab)
  expect tab.is_visible("A change to the shelf couldn’t be saved.")
  for _ in 0..5 { finish(tab, "Float it") }
  expect becomes_true(11s, () => not tab.is_visible("A change to the shelf couldn’t be saved."))
  finish(tab, "Float it")
  expect tab.is_visible("A change to the shelf couldn’t be saved.")
  expect places(tab) == ["Sky flower dry"] and tab.count(css(".afloat")) == 6
}

test "a flower isn't floated if another tab has just made it wet" {
  tab = open_page()
  tab.click("Keep")
  expect places(tab) == ["Gold flower dry"]
  key = tab.stored_keys(:unsent).first_where(it => it.contains("shelf")) else panic("it's saved")
  saved = tab.stored(:unsent, key) else panic("it's saved")
  tab.store(:unsent, key, saved.replace(`"dry"`, `"limp"`), is_heard: false)
  float(tab, 1)
  expect places(tab) == ["Gold flower limp, 40 s left"] and tab.count(css(".afloat")) == 2
}
