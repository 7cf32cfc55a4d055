import test_tabs { BrowserTab, css, open_blank_tab, wait }
import ../helpers/acting { finish, message_on_table, write }
import ../helpers/opening { open_page }
import ../helpers/reading { is_pressed, mentions }

with test_tabs

fn local_storage(tab: BrowserTab) -> Map<Text, Text?> {
  Map.of(tab.stored_keys(:local), key => (key, tab.stored(:local, key)))
}

// A killed browser keeps its files, but its local storage goes back to what it last wrote to disk.
fn kill(tab: BrowserTab, on_disk: Map<Text, Text?>) -> BrowserTab {
  keys = tab.stored_keys(:local)
  tab.close()
  next = open_blank_tab()
  next.set_frame_rate(5)
  for key in keys { next.store(:local, key, on_disk.get(key) else none) }
  next
}

fn words_on_mat(tab: BrowserTab) -> Text { tab.texts(css(".mat .secret text")).join(" ") }

// Opens the page, and checks that it shows no other message. This can't see the frames before the
// page has settled, which test/kill_the_browser.py checks.
fn start(tab: BrowserTab, message: Str) {
  always(
    () => words_on_mat(tab) == "" or words_on_mat(tab) == message,
    () => {
      tab.visit("/")
      wait(1s)
    },
  )
}

test "whatever was last done, and however far back a kill takes local storage, the table is the same" {
  set_time_limit(5m)
  var tab = open_page()
  is_all_lost = each(false, true)
  blank = local_storage(tab)
  for change in ["words", "Keep it", "Gold", "Fold the rest", "Float it"] {
    write(tab, "puppy")
    on_disk = if is_all_lost { blank } else { local_storage(tab) }
    match change {
      "words" => write(tab, "kitten")
      "Gold" => for label in ["1. Cut", "Gold"] { tab.click(label) }
      "Fold the rest" => for label in ["3. Fold", change] { tab.click(label) }
      else => finish(tab, change)
    }

    if change == "words" { tab.click("1. Cut") }
    wait(5s)
    (message, table) = (words_on_mat(tab), tab.texts(css("#table")))

    // A second kill comes before what was recovered has been written to disk.
    for _ in 0..2 {
      tab = kill(tab, on_disk)
      start(tab, message)
      expect tab.texts(css("#table")) == table
      if change == "Gold" { expect is_pressed(tab, "Gold") }
    }
  }
}

test "a flower that an earlier page left is on the table, and doesn't come back once it's floated" {
  set_time_limit(120s)
  var tab = open_blank_tab()
  tab.set_frame_rate(5)
  tab.store(:local, "paper-lotuses.draft", `"27113.400000000300000000200000000..aGVsbG8.05972e59"`)
  on_disk = local_storage(tab)
  start(tab, "hello")
  expect words_on_mat(tab) == "hello" and tab.count(css(".mat .paper[stroke='#336fae']")) == 7
  finish(tab, "Float it")
  tab.reload()
  expect not mentions(tab, "hello")
  tab = kill(tab, on_disk)
  start(tab, "")
  expect message_on_table(tab) == "" and tab.count(css(".mat .paper[stroke='#336fae']")) == 7
}

test "a backup that was left behind doesn't undo a later change, and is brought up to date" {
  set_time_limit(120s)
  var tab = open_page()
  write(tab, "puppy")
  (on_disk, behind) = (local_storage(tab), tab.stored_file(backup_key) else panic("it's backed up"))
  write(tab, "kitten")
  tab.store_file(backup_key, behind.body)
  tab.reload()
  expect words_on_mat(tab) == "kitten"
  tab = kill(tab, on_disk)
  start(tab, "kitten")
  expect words_on_mat(tab) == "kitten"
}
