import test_tabs { becomes_true, css, wait }
import ./helpers/acting { send_from, write }
import ./helpers/opening { open_page }
import ./helpers/reading { is_drawn_over, newest, shut_sides }

with test_tabs

test "a link carries a shut flower, whose message is read out only once it has floated open" {
  set_time_limit(120s)
  sender = open_page()
  for label in ["1 layer", "Newsprint, quick", "Heart"] { sender.click(label) }
  write(sender, "See you soon ☀")
  for label in ["Fold petal 4", "Send it", "Copy the link"] { sender.click(label) }
  link = sender.copied() else panic("nothing was copied")
  expect link == sender.value("Link") and sender.is_visible("Copied.")
  sender.close()

  // Petal 4 is side 3, and the rest were folded for the sender.
  expect link.ends_with("/#flower=26103.0222222.302415.U2VlIHlvdSBzb29uIOKYgA.fbd43f41")
  tab = open_page("/#{link.cut('#').1 else ""}")
  expect shut_sides(tab, "dialog", 0).size == 6
  tab.click("Set it on the water")
  expect tab.count(css("dialog")) == 0 and tab.address() == "/"
  expect tab.count(css(".afloat")) == 1
  expect tab.count(css("{newest(tab)} [data-shape=heart]")) == 6
  expect tab.count(css(".caption")) == 0
  expect becomes_true(15s, () => tab.is_visible("Wide open! It says “See you soon ☀”"))
}

test "a flower that's already afloat can be sent, and the one on the table stays as it was" {
  tab = open_page()
  tab.click("Send a copy")
  expect tab.value("Link").ends_with("#flower=26112.2222222.024135..47adf2a8")
  for label in ["Done", "3. Fold"] { tab.click(label) }
  expect tab.is_visible("0 of 12 folded")
}

test "Escape doesn't lose a gift, and nor does a gift empty a pond that's in use" {
  tab = open_page()
  tab.click("Float it")
  wait(4s)
  tab.visit("/#flower=15123.422222.14203.SGk")
  tab.press("escape")
  expect tab.count(css(".afloat")) == 5 and tab.texts(css(".close-up h2")) == ["Sky flower"]
}

test "a gift is drawn with its petals piled as they were folded, before and after it's floated" {
  tab = open_page("/#flower=15220.422222022222.1420330142.")
  pile = ["1-1", "1-4", "1-2", "1-0", "1-3", "0-3", "0-0", "0-1", "0-4", "0-2"]
  for at in 1..pile.size { expect is_drawn_over(tab, "dialog", pile[at], pile[at - 1]) }
  tab.click("Set it on the water")
  for at in 1..pile.size { expect is_drawn_over(tab, ".afloat", pile[at], pile[at - 1]) }
}

test "a damaged link is explained" {
  tab = open_page("/#flower=15123.4222")
  expect tab.is_visible("This flower was torn on its way")
  tab.click("Go to the pond")
  expect tab.count(css("dialog")) == 0 and tab.count(css(".afloat")) == 3
}

test "a link still opens after a chat has taken any full stop at its end for punctuation" {
  link = send_from(open_page())
  tab = open_page(link.strip_suffix(".") else link)
  expect tab.is_visible("Someone folded this for you")
}

test "a link that has lost the end of its message is called torn" {
  sender = open_page()
  write(sender, "We meet at 11:30")
  link = send_from(sender)
  tab = open_page(link[..link.size - 6])
  expect tab.is_visible("This flower was torn on its way")
}
