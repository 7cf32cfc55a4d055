// Two tabs use one shelf.
import random
import test_tabs { BrowserTab, becomes_true, css, wait }
import ../helpers/acting {
  finish, float, keep_for_later, link_of, message_on_table, set_on_water, throw_away, write,
}
import ../helpers/gifts { quick_gift }
import ../helpers/opening { open_page }
import ../helpers/reading { lies_open, lies_shut, place, places, unsaved }

with test_tabs

// A link's fifth digit is its secret: 0 for a sun, 1 for a moon and 2 for a ladybug.
fn secrets(tab: BrowserTab) -> Text {
  List.filled_by(places(tab).size, at => "{link_of(tab, at + 1)[4..5]}").join("")
}

test "each tab has the other's flowers, and floats them by itself" {
  set_time_limit(5m)
  (first, second) = (open_page(), open_page())
  for (tab, secret) in [(first, "Sun"), (second, "Moon"), (first, "Ladybug")] {
    for label in ["2. Hide", secret] { tab.click(label) }
    finish(tab, "Keep it")
  }

  expect secrets(first) == "012" and secrets(second) == "012"
  float(first, 2)
  throw_away(second, 2)
  wait(1s)
  expect first.count(css(".afloat")) == 4
  first.click("Lift out")
  expect secrets(first) == "02" and secrets(second) == "02" and first.count(css(".afloat")) == 3

  first.set_storage_full(true)
  write(first, "later")
  first.click("Keep it")
  expect becomes_true(5s, () => first.has_text(css("#table"), unsaved))
  expect message_on_table(first) == "later" and secrets(first) == "02" and secrets(second) == "02"
}

// This model is written from the rules in README.md. A flower goes by its message, and each tab has
// at most one afloat.
data Modeled { message: Text, has_opened: Bool = false, is_damp: Bool = false }
data Swimmer { message: Text, has_place: Bool, has_landed: Bool = false }

data Model {
  shelf: List<Modeled> = [],
  afloat: List<Swimmer?> = [none, none],
  is_pausing: List<Bool> = [false, false],
}

fn Model.has(self, message: Str) -> Bool { @shelf.any(it => it.message == message) }

fn Model.arrive(edit self, tab: BrowserTab, side: Int, message: Str) {
  is_new = not @has(message)
  if is_new { @shelf.push(Modeled { message }) }
  if @afloat[side] is not none { return keep_for_later(tab, quick_gift(message)) }
  set_on_water(tab, quick_gift(message))
  @afloat[side] = Swimmer { message, has_place: is_new }
}

fn Model.float_or_lift(edit self, tab: BrowserTab, side: Int, at: Int) {
  if @afloat[side] is not none and @is_pausing[side] { return tab.click("Lift out") }
  if @afloat[side].take() is some(swimmer) {
    @is_pausing[side] = true
    tab.click("Lift out")

    // Here a flower that has landed has had time to open.
    if not swimmer.has_place and not swimmer.has_landed { tab.click("Lift it out") }
    for edit it in @shelf {
      if swimmer.has_place and it.message == swimmer.message { it.is_damp = swimmer.has_landed }
    }
  } else if @shelf.get(at) is some(it) and not it.is_damp {
    float(tab, at + 1)
    @afloat[side] = Swimmer { message: it.message, has_place: true }
  }
}

fn Model.discard(edit self, tab: BrowserTab, at: Int) {
  if at >= @shelf.size { return }
  throw_away(tab, at + 1)
  gone = @shelf.remove(at)
  for edit it in @afloat {
    if edit it is some(swimmer) and swimmer.message == gone.message { swimmer.has_place = false }
  }
}

// In this time, all that's afloat opens, and all that's damp dries.
fn Model.pass_time(edit self) {
  wait(10_200ms)
  @is_pausing.fill(false)
  for edit it in @afloat {
    if edit it is some(swimmer) { swimmer.has_landed = true }
  }

  for edit it in @shelf {
    it.is_damp = false
    if @afloat.any(swimmer => swimmer?.has_place == true and swimmer?.message == it.message) {
      it.has_opened = true
    }
  }
}

fn Model.check(self, tab: BrowserTab, side: Int) {
  states = tab.texts(css(".place .state"))
  expect states.size == @shelf.size
  for at, it in @shelf {
    if @afloat[side]?.has_place == true and @afloat[side]?.message == it.message {
      expect states[at] == "On the pond"
    } else {
      expect states[at].starts_with(if it.is_damp { "damp" } else { "dry" })
      expect if it.has_opened {
        lies_open(tab, place(at + 1))
      } else {
        lies_shut(tab, place(at + 1))
      }
    }
  }
}

// Each run takes seconds in Chromium, so this draws a few sessions from fixed seeds.
test "whatever two tabs do, a kept flower stays as it was until it's thrown away" {
  set_time_limit(5m)
  var rng = random.new(each(1..=4)), model = Model {}
  tabs = [open_page(), open_page()]
  for _ in 0..24 {
    (side, at) = (rng.below(2), rng.below(2))
    match rng.below(10) {
      0..=1 => model.arrive(tabs[side], side, "No. {rng.below(4)}")
      2..=5 => model.float_or_lift(tabs[side], side, at)
      6 => model.discard(tabs[side], at)
      7..=8 => model.pass_time()
      else => {
        tabs[side].reload()
        model.afloat[side] = none
        model.is_pausing[side] = false
      }
    }

    for number, tab in tabs { model.check(tab, number) }
  }

  for tab in tabs { tab.reload() }
  for at, it in model.shelf {
    expect link_of(tabs[at % 2], at + 1).starts_with("2{quick_gift(it.message)[1..]}.")
  }
}
