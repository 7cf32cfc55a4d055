// What pointers and keys do on the water, with the tool that's chosen.
import ../rules/petal { TimeStep }
import ../rules/plane { Point, point }
import ../rules/touch { Tool, Touch }
import ./scene
import ./watching

pub var tool = Tool.nudge

// These go by the pointer's id, so that two people can play at once.
var touches = Map<Int, Touch>()
var pressed_paper: Int? = none

pub fn pick_tool(picked: Tool) { @tool = picked }

fn spot_of(event: PointerEvent) -> Point { scene.box.on_pond(point(event.x, event.y)) }

// A press that lands on a flower's paper comes here first, and then bubbles up to `press`.
pub fn press_paper(id: Int) { @pressed_paper = id }

pub fn press(event: PointerEvent) {
  drawn = @pressed_paper.take()
  if event.button != 0 { return }
  if scene.pond.flower_at(spot_of(event), drawn) is some(flower) { watching.watch(flower.id) }
  @touches[event.id] = scene.begin_touch(@tool, spot_of(event), drawn)
}

pub fn move(event: PointerEvent) {
  if edit @touches.get(event.id) is some(it) { scene.move_touch(edit it, spot_of(event)) }
}

// Every pointer that's down goes on holding for one more step.
pub fn hold(step: TimeStep) {
  for _, it in @touches { scene.hold_touch(it, step) }
}

pub fn release(event: PointerEvent) { _ = @touches.swap_remove(event.id) }

// A button that's let go in another window may never be reported.
task release_on_blur {
  loop {
    await Window.wait_for(["blur"])
    @touches = Map()
  }
}

// The arrow keys nudge the flower that has the focus, and Enter or Space uses the tool on it.
pub fn press_key(id: Int, event: KeyEvent) {
  match event.key {
    "ArrowLeft" => scene.shove(id, point(-1.0, 0.0))
    "ArrowRight" => scene.shove(id, point(1.0, 0.0))
    "ArrowUp" => scene.shove(id, point(0.0, -1.0))
    "ArrowDown" => scene.shove(id, point(0.0, 1.0))
    "Enter" | " " => scene.use_tool_on(id, @tool)
    else => return
  }

  // The focus alone doesn't pick a flower, since Tab passes over others on its way to the close-up.
  watching.watch(id)
  event.prevent_default()
}
