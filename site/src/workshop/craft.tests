import random
import test_tabs { BrowserTab, css, wait }
import ../helpers/acting { send_from }
import ../helpers/opening { open_page }

with test_tabs

type Craft =
  | resize(Sides, SheetCount)
  | cut(Dye, Shape)
  | paper(Paper)
  | hide(Secret)
  | write(Int)
  | fold

fn do_in(tab: BrowserTab, craft: Craft) {
  labels: List<Text> = match craft {
    :resize(sides, sheets) => ["1. Cut", "{sides} petals", sheets.with_noun("layer", "layers")]
    :cut(dye, shape) => ["1. Cut", "3 layers", "inner layer", dye.label, shape.label]
    :paper(paper) => ["1. Cut", "{paper.label}, {paper.remark}"]
    :hide(secret) => ["2. Hide", secret.label]
    :write(number) => return acting.write(tab, "{number}")
    :fold => ["3. Fold"]
  }

  for label in labels { tab.click(label) }
  if craft is :fold { tab.click("Fold the rest") }
}

// The flower as it stands, and then with all that was put aside brought back.
fn take_stock(tab: BrowserTab) -> List<Text> {
  tab.click("3. Fold")
  as_it_stands = tab.texts(css(".tally span")) + [send_from(tab)]
  do_in(tab, :resize(8, 3))
  do_in(tab, :hide(:message))
  as_it_stands + [send_from(tab)]
}

// Each run takes seconds in Chromium, so this draws a few sessions from fixed seeds.
test "two tabs, however they're reloaded, make the same flower as one that's left open" {
  set_time_limit(5m)
  var rng = random.new(each(1..=4))
  var crafts: List<Craft> = [
    :resize(5 + rng.below(4), 1 + rng.below(3)),
    :cut(Dye.all[rng.below(Dye.all.size)], Shape.all[rng.below(Shape.all.size)]),
    :paper(Paper.all[rng.below(Paper.all.size)]),
    :hide(Secret.all[rng.below(Secret.all.size)]),
    :write(rng.below(100)),
    :fold,
  ]
  rng.shuffle(edit crafts)

  (tabs, alone) = ([open_page(), open_page()], open_page(browser: "another"))
  for craft in crafts {
    do_in(tabs[rng.below(2)], craft)
    do_in(alone, craft)
    if rng.below(3) == 0 { tabs[rng.below(2)].reload() }
  }

  expect take_stock(tabs[0]) == take_stock(alone)
}

test "a tab that shows a folded flower follows another that takes petals away" {
  set_time_limit(120s)
  (tab, other) = (open_page(), open_page())
  do_in(tab, :resize(8, 3))
  do_in(tab, :fold)
  wait(5s)
  do_in(other, :resize(5, 1))
  expect tab.is_visible("0 of 5 folded") and tab.count(css(".mat .petal")) == 5
}
