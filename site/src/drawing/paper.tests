// Checks the second rule on the picture itself, by reading back the stains and the creases.
import test_tabs { BrowserTab, css, wait }
import ../helpers/opening { open_with_gift }
import ../helpers/reading { Matrix, corners_of, matrix_of, numbers_in, position }
import ../rules/plane

with test_tabs

// Three layers of six lotus petals, each in a color of its own.
const in_notepaper = "16310.000000040000005000000.."
const in_card = "16320.000000040000005000000.."
const inks = ["#b83a6c", "#336fae", "#6a45ac"]

data Circle { center: Point, radius: F64 }

// The circles that a stain is clipped to. A stain that isn't clipped is one huge circle.
fn water_in(tab: BrowserTab, stain: Str) -> List<Circle> {
  if tab.count(css(stain)) == 0 { return [] }
  link = tab.attribute(css(stain), "clip-path")
    else return [Circle { center: point(0.0, 0.0), radius: 1000.0 }]

  circles = "{link.replace("url(", "").replace(")", "")} circle"
  List.filled_by(tab.count(css(circles)), at => {
    circle = "{circles}:nth-of-type({at + 1})"
    center = point(numbers_in(tab, circle, "cx")[0], numbers_in(tab, circle, "cy")[0])
    Circle { center, radius: numbers_in(tab, circle, "r")[0] }
  })
}

fn base(sheet: Int) -> Text { ".afloat g:has(> .base[stroke='{inks[sheet]}'])" }

fn water_on_base(tab: BrowserTab, sheet: Int) -> List<Circle> {
  water_in(tab, "{base(sheet)} > .stain")
}

// How far the water has run past the nearest part of a crease, which is negative if that's dry.
fn depth_at(water: [Circle], start: Point, end: Point) -> F64 {
  depths = water.map(
    it => it.radius - (plane.nearest_on_segment(it.center, start, end) - it.center).length()
  )
  depths.max() else -1000.0
}

// Whether a petal is drawn lying flat on its base, as the mirror image of its outline.
fn lies_flat(petal: Matrix, level: Matrix, outline: [Point]) -> Bool {
  (start, end) = (outline[0], outline[outline.size - 1])
  along = (end - start).normalize_or_zero()
  outline.all(it => {
    foot = start + along * (it - start).dot(along)
    (petal.move(it) - level.move(foot * 2.0 - it)).length() < 0.7
  })
}

// Checks one sheet, and returns how many of its creases the stain has yet to reach.
fn check_sheet(tab: BrowserTab, sheet: Int) -> Int {
  water = water_on_base(tab, sheet)
  level = matrix_of(tab, base(sheet))
  close_up = ".sheets svg:nth-child({sheet + 1})"
  expect water_in(tab, "{close_up} .stain") == water

  var dry = 0
  for turn, side in [0, 2, 4, 1, 3, 5] {
    petal = ".afloat [data-place='{sheet}-{side}']"
    expect water_in(tab, "{petal} .stain") == water
    outline = corners_of(tab, "{petal} .paper")
    (start, end) = (outline[0], outline[outline.size - 1])
    is_marked_dry = tab.count(css("{close_up} .marker:nth-of-type({turn + 1}).dry")) == 1
    is_swollen = tab.count(css("{petal} .crease")) == 1
    depth = depth_at(water, start, end)
    if depth < -1.0 {
      dry += 1
      expect is_marked_dry and not is_swollen and lies_flat(matrix_of(tab, petal), level, outline)
    }

    // It takes a moment to swell enough to be seen.
    if depth > 1.0 { expect not is_marked_dry }
    if depth > 25.0 {
      expect is_swollen and corners_of(tab, "{petal} .crease") == [end, start]
    }
  }

  dry
}

test "a crease is drawn still until the stain reaches it, and then it swells" {
  set_time_limit(120s)
  tab = open_with_gift(in_notepaper)
  var dry_counts: List<List<Int>> = [[], [], []]
  for _ in 0..10 {
    for sheet in 0..3 { dry_counts[sheet].push(check_sheet(tab, sheet)) }
    wait(1s)
  }

  // Each sheet was seen dry, partly wet and wet.
  for counts in dry_counts {
    expect counts[0] == 6 and counts.any(it => 0 < it < 6) and counts.last() == 0
  }
}

test "a splash stains each sheet on the side that it came from, though the flower has turned" {
  set_time_limit(120s)
  (right, down) = each((60.0, 110.0), (-110.0, -60.0))
  tab = open_with_gift(in_card)
  wait(800ms)

  // Dragging the flower to the right by its far edge turns it clockwise.
  (x, y) = position(tab, ".afloat")
  tab.point_at(css("#water"), x, y - 50.0)
  tab.pointer_down()
  tab.point_at(css("#water"), x + 120.0, y - 50.0)
  wait(200ms)
  tab.pointer_up()
  wait(2s)
  expect matrix_of(tab, base(0)).across.y > 0.4

  tab.click("Splash")
  (middle_x, middle_y) = position(tab, ".afloat")
  tab.point_at(css("#water"), middle_x + right, middle_y + down)
  tab.pointer_down()
  for sheet in 1..3 {
    blot = water_on_base(tab, sheet).last() else panic("the sheet is dry")
    drawn = matrix_of(tab, base(sheet)).move(blot.center)
    expect drawn.normalize_or_zero().dot(point(right, down).normalize_or_zero()) > 0.99
  }

  wait(400ms)
  for sheet in 0..3 { expect check_sheet(tab, sheet) < 6 }
}
