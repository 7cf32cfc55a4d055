// Reads the drawings back, for the page tests.
import test_tabs { BrowserTab, css, open_tab, wait }
import ./rules/plane { Point, point }

// The tests draw few frames, which saves time and doesn't slow the pond.
pub fn open_page(address: Str = "/") -> BrowserTab {
  tab = open_tab(address)
  tab.set_frame_rate(5)
  tab
}

// Puts a flower on an empty pond, from the text of its link.
pub fn open_with_gift(code: Str) -> BrowserTab {
  tab = open_page("/#flower={code}")
  tab.click("Set it on the water")
  tab
}

// Sends the flower that's on the table, and returns its link without the site's name.
pub fn send_from(tab: BrowserTab) -> Text {
  tab.click("Send it")
  link = tab.value("Link")
  tab.click("Done")
  "/#{link.cut('#').1 else panic("the link has no flower")}"
}

// Lifts out flowers that need no question, and waits after each until another can be taken.
pub fn lift_out(tab: BrowserTab, count: Int) {
  for _ in 0..count {
    tab.click("Lift out")
    wait(500ms)
  }
}

// The numbers in an attribute, such as a path or a transform.
pub fn numbers_in(tab: BrowserTab, target: Str, name: Str) -> List<F64> {
  text = tab.attribute(css(target), name) else panic("{target} has no {name}")
  text.replace("(", " ").replace(")", " ").words().list().filter_map(it => it.to_float())
}

pub fn corners_of(tab: BrowserTab, path: Str) -> List<Point> {
  numbers_in(tab, path, "d").chunks(2).map(it => point(it[0], it[1]))
}

pub data Matrix { across: Point, down: Point, origin: Point }

pub fn matrix_of(tab: BrowserTab, target: Str) -> Matrix {
  [a, b, c, d, x, y] = numbers_in(tab, target, "transform") else panic("not a matrix")
  Matrix { across: point(a, b), down: point(c, d), origin: point(x, y) }
}

pub fn Matrix.move(self, at: Point) -> Point { @origin + @across * at.x + @down * at.y }

// Whether a petal such as "0-3" has turned over, which mirrors its outline.
pub fn shows_outer_face(tab: BrowserTab, within: Str, place: Str) -> Bool {
  matrix = matrix_of(tab, "{within} .petal[data-place='{place}']")
  matrix.across.cross(matrix.down) < 0.0
}

// The sides of one sheet whose petals are drawn folded over.
pub fn shut_sides(tab: BrowserTab, within: Str, sheet: Int) -> List<Int> {
  sides = tab.count(css("{within} .petal[data-place^='{sheet}-']"))
  List.filled_by(sides, side => side).filter(it => shows_outer_face(tab, within, "{sheet}-{it}"))
}

pub fn is_drawn_over(tab: BrowserTab, within: Str, upper: Str, lower: Str) -> Bool {
  tab.count(css("{within} [data-place='{lower}'] ~ [data-place='{upper}']")) == 1
}

// A selector for the flower that was floated last.
pub fn newest(tab: BrowserTab) -> Text {
  id = tab.attribute(css(".afloat:not(:has(~ .afloat))"), "data-id") else panic("no flowers")
  ".afloat[data-id='{id}']"
}

// Where a flower is drawn, in pixels from the top left corner of the water.
pub fn position(tab: BrowserTab, flower: Str) -> (F64, F64) {
  water = tab.bounding_box(css("#water"))
  ring = tab.bounding_box(css("{flower} .focus"))
  (ring.x + ring.width / 2.0 - water.x, ring.y + ring.height / 2.0 - water.y)
}

// This is 1 for a crisp flower on the surface, and 0.75 for a limp one.
pub fn opacity(tab: BrowserTab, flower: Str) -> F64 {
  tab.attribute(css(flower), "opacity")?.to_float() else panic("no opacity")
}

// How much water darkens a flower's first petal, which is 0 if it's dry.
pub fn stain_on(tab: BrowserTab, flower: Str) -> F64 {
  stain = "{flower} [data-place='0-0'] .stain"
  if tab.count(css(stain)) == 0 { 0.0 } else { numbers_in(tab, stain, "fill-opacity")[0] }
}

pub fn is_on_screen(tab: BrowserTab, part: Str, width: Int, height: Int) -> Bool {
  box = tab.bounding_box(css(part))
  -1.0 < box.x < F64(width) - box.width + 1.0 and -1.0 < box.y < F64(height) - box.height + 1.0
}

// Goes to a control with the Tab key alone.
pub fn tab_to(tab: BrowserTab, label: Str) {
  for _ in 0..15 {
    if not tab.is_focused(label) { tab.press("tab") }
  }

  expect tab.is_focused(label)
}
