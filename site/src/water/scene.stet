// The pond as it is now, and the clock that moves it.
import math { tau }
import page
import ../rules/bloom { Hindrance }
import ../rules/design { Design }
import ../rules/examples
import ../rules/frame { Frame }
import ../rules/petal { Step, longest_step }
import ../rules/plane { Point, point }
import ../rules/pond { Arrival }
import ../rules/shelf { KeptId }
import ../rules/touch { Tool, Touch }
import ../shelf/notices
import ../shelf/store
import ./sound
import ./watching

pub var box = Frame { width: 900.0, height: 620.0, tools_height: 82.0 }
pub var pond = examples.welcoming_pond(@box)
pub var tool = Tool.nudge

var is_calm = Window.matches_media("(prefers-reduced-motion: reduce)")

// The time for what's only decoration, which stands still for someone who has asked for less
// motion.
pub live idle_seconds = if @is_calm { 0.0 } else { @pond.seconds }

// The kept flowers that are on this tab's pond.
pub live kept_afloat: List<KeptId> = @pond.flowers.filter_map(it => it.kept_as)

// These go by the pointer's id, so that two people can play at once.
var touches = Map<Int, Touch>()
var pressed_paper: Int? = none

task fit_the_window {
  loop {
    await next_draw()
    if (page.rect("#water"), page.rect(".tools")) is (some(rect), some(tools))
        and rect.width > 0.0
        and rect.height > 0.0 {
      @box = Frame {
        width: rect.width,
        height: rect.height,
        tools_height: tools.y + tools.height - rect.y,
      }

      @pond.resize(@box.reach(), @box.covered())
    }

    await Window.wait_for(["resize"])
  }
}

task keep_time {
  var last_frame = await Window.next_frame()
  loop {
    now = await Window.next_frame()

    // A hidden tab gets no frames, so nobody comes back to find that they've missed the opening.
    var left = (now.floor() - last_frame.floor()).to_int_clamped(0, 250)
    last_frame = now
    while left > 0 {
      advance(min(left, longest_step))
      left -= longest_step
    }
  }
}

fn advance(step: Step) {
  for _, it in @touches { it.hold(edit @pond, step) }
  free_before = @pond.flowers.map(it => it.bloom.free_count)
  @pond.advance(step)
  for at, flower in @pond.flowers {
    if flower.bloom.free_count == free_before[at] { continue }
    sound.chime_for(flower.bloom, free_before[at])
    watching.offer_caption(flower)
    if flower.bloom.is_open() {
      store.note_opening(flower) catch _ { notices.say_out_of_date() }
    }
  }

  sound.plop_for_new_ripples(@pond)
}

// Returns none if there's no room.
pub fn float(design: Design) -> Arrival? { @pond.float(design, any_angle()) }

pub fn give_place(id: Int, place: KeptId) { @pond.give_place(id, place) }

pub fn lift_out(id: Int) { @pond.lift_out(id) }

pub fn clear() { @pond.clear() }

// Returns why the flick can't help, if it can't.
pub fn flick(id: Int, at: Int) -> Hindrance? {
  hindrance = (try @pond.flower(id)).bloom.hindrance(at)
  @pond.flick(id, at)
  hindrance
}

pub fn pick_tool(picked: Tool) { @tool = picked }

fn spot_of(event: PointerEvent) -> Point { @box.on_pond(point(event.x, event.y)) }

// A press that lands on a flower's paper comes here first, and then bubbles up to `press`.
pub fn press_paper(id: Int) { @pressed_paper = id }

pub fn press(event: PointerEvent) {
  drawn = @pressed_paper.take()
  if event.button != 0 { return }
  if @pond.flower_at(spot_of(event), drawn) is some(flower) { watching.watch(flower.id) }
  @touches[event.id] = touch.begin(edit @pond, @tool, spot_of(event), drawn: drawn)
}

pub fn move(event: PointerEvent) {
  if edit @touches.get(event.id) is some(it) { it.move(edit @pond, spot_of(event)) }
}

pub fn release(event: PointerEvent) { _ = @touches.swap_remove(event.id) }

// A button that's let go in another window may never be reported.
task release_on_blur {
  loop {
    await Window.wait_for(["blur"])
    @touches = Map()
  }
}

// The arrow keys nudge the flower that has the focus, and Enter or Space uses the tool on it.
pub fn press_key(id: Int, event: KeyEvent) {
  match event.key {
    "ArrowLeft" => shove(id, point(-1.0, 0.0))
    "ArrowRight" => shove(id, point(1.0, 0.0))
    "ArrowUp" => shove(id, point(0.0, -1.0))
    "ArrowDown" => shove(id, point(0.0, 1.0))
    "Enter" | " " => use_tool_on(id)
    else => return
  }

  // The focus alone doesn't pick a flower, since Tab passes over others on its way to the close-up.
  watching.watch(id)
  event.prevent_default()
}

fn shove(id: Int, direction: Point) {
  if edit @pond.flower(id) is some(flower) { flower.nudge(direction * 170.0) }
}

fn use_tool_on(id: Int) {
  side = plane.heading(any_angle())
  match @tool {
    :nudge => shove(id, side)
    :splash => @pond.splash((@pond.flower(id) else return).position + side * 110.0)
    :dunk => @pond.dunk(id)
  }
}

fn any_angle() -> F64 { F64(Random.below(360)) / 360.0 * tau }
