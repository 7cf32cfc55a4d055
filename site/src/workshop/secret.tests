// A flower that's left folded shut on the table keeps its secret.
import random
import test_tabs { BrowserTab, css, open_blank_tab, wait }
import ../helpers/acting { message_on_table, send_from, write }
import ../helpers/opening { open_page }
import ../helpers/reading { lies_open, lies_shut, mentions }

with test_tabs

fn is_shut_at_fold(tab: BrowserTab) -> Bool {
  tab.is_visible("6 of 6 folded") and lies_shut(tab, ".mat") and not mentions(tab, "puppy")
}

// Takes a step, and checks each of the tab's frames during it and for a second after.
fn keeping_the_secret(tab: BrowserTab, step: fn()) {
  always(
    () => tab.count(css(".mat .secret")) == 0,
    () => {
      step()
      wait(1s)
    },
  )
}

test "a flower that's folded shut is shut in every tab, and opens only where someone opens it" {
  set_time_limit(120s)
  (first, second, third) = (open_page(), open_page(), open_blank_tab())
  first.click("1 layer")
  write(first, "We got a puppy")
  for label in ["Fold petal 3", "Fold petal 1", "Fold the rest"] { first.click(label) }
  wait(2s)
  expect is_shut_at_fold(first) and is_shut_at_fold(second)
  keeping_the_secret(first, () => first.reload())
  link = send_from(first)
  keeping_the_secret(third, () => third.visit(link))
  expect is_shut_at_fold(first) and lies_shut(third, ".mat") and not mentions(third, "puppy")
  third.close()

  expect message_on_table(first) == "We got a puppy"
  keeping_the_secret(second, () => first.type("Your message", "A puppy!"))
  expect first.value("Your message") == "A puppy!" and is_shut_at_fold(second)
}

test "Send it leaves the flower shut on the table, until it's unfolded" {
  set_time_limit(120s)
  tab = open_page()
  tab.click("1 layer")
  write(tab, "We got a puppy")
  link = send_from(tab)
  expect link == "/#flower=26113.0000000.024135.V2UgZ290IGEgcHVwcHk.a6796cf8"
  expect is_shut_at_fold(tab) and not mentions(open_page(link), "puppy")
  tab.click("Unfold all")
  tab.reload()
  expect tab.is_visible("Tap one petal to change its shape")
  expect lies_open(tab, ".mat") and mentions(tab, "puppy")
}

test "a reload finds a shut flower shut at Fold, and one that's a fold short open at Cut" {
  set_time_limit(120s)
  tab = open_page()
  for label in ["1 layer", "2. Hide", "Moon", "3. Fold", "Fold the rest", "1. Cut"] {
    tab.click(label)
  }

  wait(2s)
  expect tab.count(css(".mat .secret .night")) == 1
  tab.reload()
  expect is_shut_at_fold(tab)
  tab.click("Unfold one")
  tab.reload()
  expect tab.is_visible("Tap one petal to change its shape") and lies_open(tab, ".mat")
  expect tab.count(css(".mat .secret .night")) == 1
  tab.click("3. Fold")
  expect tab.is_visible("5 of 6 folded")
}

// This model is written from the rules in README.md. `is_opened` says whether someone has gone to
// Cut or Hide in each tab, since the secret that's there was shut in.
data Model { is_shut: Bool = false, is_opened: List<Bool> = [false, false] }

fn Model.is_hidden_in(self, side: Int) -> Bool { @is_shut and not @is_opened[side] }

type Deed = fold | send | recolor | rewrite | unfold | reload

fn Model.note(edit self, deed: Deed, side: Int) {
  match deed {
    :fold | :send => {
      if not @is_shut { @is_opened.fill(false) }
      @is_shut = true
      @is_opened[side] = false
    }
    :recolor => @is_opened[side] = true
    :rewrite => @is_opened = [side == 0, side == 1]
    :unfold => @is_shut = false
    :reload => @is_opened[side] = false
  }
}

fn do_in(tab: BrowserTab, deed: Deed, turn: Int) {
  match deed {
    :fold | :unfold => {
      button = if deed == :fold { "Fold the rest" } else { "Unfold all" }
      tab.click("3. Fold")
      if tab.is_enabled(button) { tab.click(button) }
    }
    :send => _ = send_from(tab)
    :recolor => for label in ["1. Cut", ["Sky", "Gold", "Coral"][turn % 3]] { tab.click(label) }
    :rewrite => write(tab, "puppy {turn}")
    :reload => tab.reload()
  }
}

// Each run takes seconds in Chromium, so this draws a few sessions from fixed seeds.
test "whatever two tabs do, a shut flower's secret shows only in one where someone has opened it" {
  set_time_limit(5m)
  var rng = random.new(each(1..=3)), model = Model {}
  tabs = [open_page(), open_page()]
  tabs[0].click("1 layer")
  write(tabs[0], "puppy")
  for turn in 0..14 {
    (side, deed) = (rng.below(2), Deed.all[rng.below(Deed.all.size)])
    before = copy model
    model.note(deed, side)

    // Where it's hidden before and after, it doesn't show for a frame in between.
    watched = [0, 1].filter(it => before.is_hidden_in(it) and model.is_hidden_in(it))
    always(
      () => watched.all(it => tabs[it].count(css(".mat .secret")) == 0),
      () => {
        do_in(tabs[side], deed, turn)
        wait(2s)
      },
    )

    for at, tab in tabs {
      expect if model.is_hidden_in(at) {
        is_shut_at_fold(tab)
      } else {
        tab.count(css(".mat .secret")) == 1 and mentions(tab, "puppy")
      }
    }
  }
}
