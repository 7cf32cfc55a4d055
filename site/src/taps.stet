// A browser makes no click of a tap while another finger is down, so this makes it instead.
import browser
import ./rules/plane { Point, point }

// A flower on the water answers to the finger itself, and needs no click.
const controls = "button:enabled, input, [role=button]:not(.afloat)"

// A finger that goes further than this many pixels is swiping, as it would be alone in Chromium.
const longest_slip = 15.0

// A tap counts on from the last if it begins within half a second, and this many pixels of it.
const repeat_reach = 40.0

// `count` is 2 for the second half of a double tap, which a question doesn't take for an answer.
data Tap { spot: Point, count: Int }

// `control` is what it landed on, until it strays. `is_alone` is whether it has been so throughout.
data Finger { tap: Tap, control: Element?, is_alone: Bool }

var fingers = Map<Int, Finger>()
var last_tap: Tap? = none
var has_just_pressed = false

pub fn listen() {
  document.on_pointerdown(event => land(event), capture: true)
  document.on_pointermove(event => slide(event), capture: true)
  document.on_pointerup(event => lift(event), capture: true)
  document.on_pointercancel(event => _ = @fingers.swap_remove(event.pointer_id), capture: true)

  // A browser that would make the click after all mustn't make a second one.
  document.on_touchend(event => {
    if replace(edit @has_just_pressed, false) and event.cancelable { event.prevent_default() }
  })
}

fn spot_of(event: browser.PointerEvent) -> Point { point(event.client_x, event.client_y) }

fn control_at(spot: Point) -> Element? {
  (try document.element_from_point(spot.x, spot.y)).closest(controls)
}

fn land(event: browser.PointerEvent) {
  if event.pointer_type != "touch" { return }
  @has_just_pressed = false

  // No other finger is down when a primary one lands, even if its lifting was never reported.
  if event.is_primary { @fingers.clear() }
  for _, edit other in @fingers { other.is_alone = false }
  spot = spot_of(event)
  tap = Tap { spot, count: taps_before(spot) + 1 }
  @fingers[event.pointer_id] = Finger { tap, control: control_at(spot), is_alone: event.is_primary }
}

fn taps_before(spot: Point) -> Int {
  tap = @last_tap else return 0
  if (spot - tap.spot).length() <= repeat_reach { tap.count } else { 0 }
}

action remember(tap: Tap) {
  restart if running

  @last_tap = tap
  await sleep(500ms)
  @last_tap = none
}

fn slide(event: browser.PointerEvent) {
  edit finger = @fingers.get(event.pointer_id) else return
  if (spot_of(event) - finger.tap.spot).length() > longest_slip { finger.control = none }
}

fn lift(event: browser.PointerEvent) {
  slide(event)
  finger = @fingers.swap_remove(event.pointer_id) else return
  control = finger.control else return
  remember(finger.tap)

  // The other person may have moved the control away meanwhile, or opened a dialog over it.
  if finger.is_alone or not control.is_same_node(control_at(finger.tap.spot)) { return }
  @has_just_pressed = true
  press(control, finger.tap)
}

action press(control: Element, tap: Tap) {
  queue if running

  control.focus(focus_visible: false, prevent_scroll: true)
  click = MouseEvent(
    "click",
    client_x: tap.spot.x,
    client_y: tap.spot.y,
    detail: tap.count,
    bubbles: true,
    cancelable: true,
  )
  _ = await control.dispatch_event(click)
}
