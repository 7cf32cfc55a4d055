// The pond as it is now, and the box that it's drawn in. Only this file can change them, so the
// clock, the gestures, floating and lifting out all do that through these functions.
import math { tau }
import ../rules/bloom { Hindrance }
import ../rules/design { Design }
import ../rules/examples
import ../rules/frame { Frame }
import ../rules/petal { TimeStep }
import ../rules/plane { Point }
import ../rules/pond { Arrival }
import ../rules/shelf { KeptId }
import ../rules/touch { Tool, Touch }

pub var box = Frame { width: 900.0, height: 620.0, tools_height: 82.0 }
pub var pond = examples.welcoming_pond(@box)

// The kept flowers that are on this tab's pond.
pub live kept_afloat: List<KeptId> = @pond.flowers.filter_map(it => it.kept_as)

pub fn resize(measured: Frame) {
  @box = measured
  @pond.resize(@box.reach(), @box.covered())
}

pub fn advance(step: TimeStep) { @pond.advance(step) }

// Returns none if there's no room.
pub fn float(design: Design) -> Arrival? { @pond.float(design, any_angle()) }

pub fn give_place(id: Int, place: KeptId) { @pond.give_place(id, place) }

pub fn lift_out(id: Int) { @pond.lift_out(id) }

pub fn clear() { @pond.clear() }

// Returns why the flick can't help, if it can't.
pub fn flick(id: Int, at: Int) -> Hindrance? {
  hindrance = (try @pond.flower(id)).bloom.hindrance(at)
  @pond.flick(id, at)
  hindrance
}

pub fn begin_touch(tool: Tool, at: Point, drawn: Int?) -> Touch {
  touch.begin(edit @pond, tool, at, drawn: drawn)
}

pub fn move_touch(edit finger: Touch, to: Point) { finger.move(edit @pond, to) }

pub fn hold_touch(finger: Touch, step: TimeStep) { finger.hold(edit @pond, step) }

pub fn shove(id: Int, direction: Point) {
  if edit @pond.flower(id) is some(flower) { flower.nudge(direction * 170.0) }
}

// There's no pointer to aim the tool, so it comes from a side that's picked at random.
pub fn use_tool_on(id: Int, tool: Tool) {
  side = plane.heading(any_angle())
  match tool {
    :nudge => shove(id, side)
    :splash => @pond.splash((@pond.flower(id) else return).position + side * 110.0)
    :dunk => @pond.dunk(id)
  }
}

fn any_angle() -> F64 { F64(Random.below(360)) / 360.0 * tau }
