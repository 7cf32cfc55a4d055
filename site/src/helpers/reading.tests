// Reads back what a tab shows. Nothing here changes the page.
import test_tabs { BrowserTab, css }
import ../rules/plane { Point, point }

pub const full_pond = "The pond is full. Wait for a flower to open."
pub const full_shelf = "The shelf is full. Throw a flower away first."
pub const unsaved = "It couldn’t be saved in this browser."

// This finds a word that's in the page but isn't showing, too.
pub fn mentions(tab: BrowserTab, word: Str) -> Bool {
  tab.screen().contains(word)
    or tab.has_text(css("body"), word)
    or tab.count(css("text", showing: word)) > 0
    or tab.count(css("[aria-label*='{word}'], [title*='{word}']")) > 0
}

pub fn is_pressed(tab: BrowserTab, label: Str) -> Bool {
  tab.attribute(label, "aria-pressed") == "true"
}

pub fn is_on_screen(tab: BrowserTab, part: Str, width: Int, height: Int) -> Bool {
  box = tab.bounding_box(css(part))
  -1.0 < box.x < F64(width) - box.width + 1.0 and -1.0 < box.y < F64(height) - box.height + 1.0
}

// The numbers in an attribute, such as a path or a transform.
pub fn numbers_in(tab: BrowserTab, target: Str, name: Str) -> List<F64> {
  text = tab.attribute(css(target), name) else panic("{target} has no {name}")
  text.replace("(", " ").replace(")", " ").words().list().filter_map(it => it.to_float())
}

pub fn corners_of(tab: BrowserTab, path: Str) -> List<Point> {
  numbers_in(tab, path, "d").chunks(2).map(it => point(it[0], it[1]))
}

pub data Matrix { across: Point, down: Point, origin: Point }

pub fn matrix_of(tab: BrowserTab, target: Str) -> Matrix {
  [a, b, c, d, x, y] = numbers_in(tab, target, "transform") else panic("not a matrix")
  Matrix { across: point(a, b), down: point(c, d), origin: point(x, y) }
}

pub fn Matrix.move(self, at: Point) -> Point { @origin + @across * at.x + @down * at.y }

// Whether a petal such as "0-3" has turned over, which mirrors its outline.
pub fn shows_outer_face(tab: BrowserTab, within: Str, place: Str) -> Bool {
  matrix = matrix_of(tab, "{within} .petal[data-place='{place}']")
  matrix.across.cross(matrix.down) < 0.0
}

// The sides of one sheet whose petals are drawn folded over.
pub fn shut_sides(tab: BrowserTab, within: Str, sheet: Int) -> List<Int> {
  sides = tab.count(css("{within} .petal[data-place^='{sheet}-']"))
  List.filled_by(sides, side => side).filter(it => shows_outer_face(tab, within, "{sheet}-{it}"))
}

fn shut_petals(tab: BrowserTab, within: Str) -> Int {
  [0, 1, 2].sum(sheet => shut_sides(tab, within, sheet).size)
}

pub fn lies_shut(tab: BrowserTab, within: Str) -> Bool {
  petals = tab.count(css("{within} .petal"))
  petals > 0 and shut_petals(tab, within) == petals and tab.count(css("{within} .secret")) == 0
}

pub fn lies_open(tab: BrowserTab, within: Str) -> Bool {
  shut_petals(tab, within) == 0 and tab.count(css("{within} .secret")) == 1
}

pub fn is_drawn_over(tab: BrowserTab, within: Str, upper: Str, lower: Str) -> Bool {
  tab.count(css("{within} [data-place='{lower}'] ~ [data-place='{upper}']")) == 1
}

// A selector for the flower that was floated last.
pub fn newest(tab: BrowserTab) -> Text {
  id = tab.attribute(css(".afloat:not(:has(~ .afloat))"), "data-id") else panic("no flowers")
  ".afloat[data-id='{id}']"
}

// Where a flower is drawn, in pixels from the top left corner of the water.
pub fn position(tab: BrowserTab, flower: Str) -> (F64, F64) {
  water = tab.bounding_box(css("#water"))
  ring = tab.bounding_box(css("{flower} .focus"))
  (ring.x + ring.width / 2.0 - water.x, ring.y + ring.height / 2.0 - water.y)
}

// This is 1 for a crisp flower on the surface, and 0.75 for a limp one.
pub fn opacity(tab: BrowserTab, flower: Str) -> F64 {
  tab.attribute(css(flower), "opacity")?.to_float() else panic("no opacity")
}

// How much water darkens a flower's first petal, which is 0 if it's dry.
pub fn stain_on(tab: BrowserTab, flower: Str) -> F64 {
  stain = "{flower} [data-place='0-0'] .stain"
  if tab.count(css(stain)) == 0 { 0.0 } else { numbers_in(tab, stain, "fill-opacity")[0] }
}

// The numbers of the close-up's petals in the order that they came free, such as "6 5".
pub fn came_free(tab: BrowserTab) -> Text { tab.texts(css(".order li")).join(" ") }

// A selector for a place, counting from 1.
pub fn place(number: Int) -> Text { ".shelf li:nth-child({number})" }

// What each place says under its picture, such as "Rose flower damp, 10 s left".
pub fn places(tab: BrowserTab) -> List<Text> {
  tab.texts(css(".place .name, .place .state")).chunks(2).map(it => it.join(" "))
}

// The buttons under the flower that's shown large.
pub fn offers(tab: BrowserTab) -> List<Text> { tab.texts(css(".large .buttons button")) }
