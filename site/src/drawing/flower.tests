// Checks on the picture itself that a secret shows only once its flower has begun to open.
import test_tabs { BrowserTab, becomes_true, css, wait }
import ../helpers/acting { send_from, write }
import ../helpers/opening { open_page }
import ../helpers/reading { mentions, newest, opacity }

with test_tabs

fn has_secret(tab: BrowserTab, within: Str) -> Bool { tab.count(css("{within} .secret")) > 0 }

test "a gift of stubs is plain paper in the middle, until a petal has begun to lift" {
  set_time_limit(120s)
  tab = open_page("/#flower=16103.0555555.012345.V2UgZ290IGEgcHVwcHk")
  expect not has_secret(tab, "dialog") and not mentions(tab, "puppy")
  tab.click("Set it on the water")
  while tab.count(css(".marker.opening")) == 0 {
    wait(200ms)
    expect not has_secret(tab, ".afloat") and not mentions(tab, "puppy")
  }

  expect becomes_true(5s, () => has_secret(tab, ".afloat"))
  expect opacity(tab, ".afloat g:has(> .secret)") < 0.2
  expect becomes_true(20s, () => tab.texts(css(".caption")) == ["We got a puppy"])
  expect opacity(tab, ".afloat g:has(> .secret)") == 1.0
  expect tab.texts(css(".afloat .secret text")) == ["We got a", "puppy"]
  expect mentions(tab, "puppy")
}

test "a sun under inner stubs stays hidden on the table, in Send, and as the outer petals open" {
  set_time_limit(120s)
  tab = open_page()
  for label in ["inner layer", "Stub", "3. Fold"] { tab.click(label) }
  expect has_secret(tab, ".mat")
  tab.click("Fold the rest")
  wait(4s)
  tab.click("Send it")
  expect not has_secret(tab, ".mat") and not has_secret(tab, "dialog")
  for label in ["Done", "Float it"] { tab.click(label) }
  wait(200ms)
  flower = newest(tab)

  // The inner petals are held under 9° until the last of the outer ones comes free.
  while tab.count(css(".order li")) < 6 {
    expect not has_secret(tab, flower)
    wait(200ms)
  }

  expect becomes_true(20s, () => tab.is_visible("Wide open! There’s a sun inside."))
  expect tab.count(css("{flower} .secret .sun")) == 1
}

test "no kind of secret is in a shut flower on the table, in Send, in a gift or on the pond" {
  set_time_limit(120s)
  (layers, shape, secret) = each(
    ("1 layer", "Spike", "Moon"),
    ("2 layers", "Stub", "Ladybug"),
    ("3 layers", "Lotus", "Message"),
  )
  tab = open_page()
  for label in [layers, shape] { tab.click(label) }
  write(tab, "Boo")
  for label in [secret, "3. Fold", "Fold the rest"] { tab.click(label) }
  expect has_secret(tab, ".mat")
  wait(6s)
  tab.click("Send it")
  expect not has_secret(tab, ".mat") and not has_secret(tab, "dialog")
  tab.click("Done")
  tab.visit(send_from(tab))
  expect not has_secret(tab, "dialog") and not mentions(tab, "Boo")
  tab.click("Set it on the water")
  wait(1s)
  expect not has_secret(tab, ".afloat") and not mentions(tab, "Boo")
}
