// A flower that's left folded shut on the table keeps its secret.
import test_tabs { BrowserTab, css, open_blank_tab, wait }
import ../reading { open_page, send_from }
import ../shelf/helpers { lies_open, lies_shut, mentions, message_on_table, write }

with test_tabs

fn is_shut_at_fold(tab: BrowserTab) -> Bool {
  tab.is_visible("6 of 6 folded") and lies_shut(tab, ".mat") and not mentions(tab, "puppy")
}

// Takes a step, and checks each of the tab's frames during it and for a second after.
fn keeping_the_secret(tab: BrowserTab, step: fn()) {
  always(
    () => tab.count(css(".mat .secret")) == 0,
    () => {
      step()
      wait(1s)
    },
  )
}

test "a flower that's folded shut is shut in every tab, and opens only where someone opens it" {
  set_time_limit(120s)
  (first, second, third) = (open_page(), open_page(), open_blank_tab())
  first.click("1 layer")
  write(first, "We got a puppy")
  for label in ["Fold petal 3", "Fold petal 1", "Fold the rest"] { first.click(label) }
  wait(2s)
  expect is_shut_at_fold(first) and is_shut_at_fold(second)
  keeping_the_secret(first, () => first.reload())
  link = send_from(first)
  keeping_the_secret(third, () => third.visit(link))
  expect is_shut_at_fold(first) and lies_shut(third, ".mat") and not mentions(third, "puppy")
  third.close()

  expect message_on_table(first) == "We got a puppy"
  keeping_the_secret(second, () => first.type("Your message", "A puppy!"))
  expect first.value("Your message") == "A puppy!" and is_shut_at_fold(second)
}

test "Send it leaves the flower shut on the table, until it's unfolded" {
  set_time_limit(120s)
  tab = open_page()
  tab.click("1 layer")
  write(tab, "We got a puppy")
  link = send_from(tab)
  expect link == "/#flower=26113.0000000.024135.V2UgZ290IGEgcHVwcHk.a6796cf8"
  expect is_shut_at_fold(tab) and not mentions(open_page(link), "puppy")
  tab.click("Unfold all")
  tab.reload()
  expect tab.is_visible("Tap one petal to change its shape")
  expect lies_open(tab, ".mat") and mentions(tab, "puppy")
}
