// Reads the drawings back, for the page tests.
import test_tabs { BrowserTab, css, open_tab }

// The tests draw few frames, which saves time and doesn't slow the pond.
pub fn open_page(address: Str = "/") -> BrowserTab {
  tab = open_tab(address)
  tab.set_frame_rate(5)
  tab
}

// Whether a petal such as "0-3" has turned over, which mirrors its outline.
pub fn shows_outer_face(tab: BrowserTab, within: Str, place: Str) -> Bool {
  target = css("{within} .petal[data-place='{place}']")
  transform = tab.attribute(target, "transform") else panic("no transform")
  numbers = transform.replace("matrix(", "").replace(")", "").split(' ').list()
  [a, b, c, d, _, _] = numbers.filter_map(it => it.to_float()) else panic("not a matrix")
  a * d - b * c < 0.0
}

// The sides of one sheet whose petals are drawn folded over.
pub fn shut_sides(tab: BrowserTab, within: Str, sheet: Int) -> List<Int> {
  sides = tab.count(css("{within} .petal[data-place^='{sheet}-']"))
  List.filled_by(sides, side => side).filter(it => shows_outer_face(tab, within, "{sheet}-{it}"))
}

pub fn is_drawn_over(tab: BrowserTab, within: Str, upper: Str, lower: Str) -> Bool {
  tab.count(css("{within} [data-place='{lower}'] ~ [data-place='{upper}']")) == 1
}

// A selector for the flower that was floated last.
pub fn newest(tab: BrowserTab) -> Text {
  id = tab.attribute(css(".afloat:not(:has(~ .afloat))"), "data-id") else panic("no flowers")
  ".afloat[data-id='{id}']"
}

// Where a flower is drawn, in pixels from the top left corner of the water.
pub fn position(tab: BrowserTab, flower: Str) -> (F64, F64) {
  water = tab.bounding_box(css("#water"))
  ring = tab.bounding_box(css("{flower} .focus"))
  (ring.x + ring.width / 2.0 - water.x, ring.y + ring.height / 2.0 - water.y)
}

// This is 1 for a crisp flower on the surface, and 0.75 for a limp one.
pub fn opacity(tab: BrowserTab, flower: Str) -> F64 {
  tab.attribute(css(flower), "opacity")?.to_float() else panic("no opacity")
}
