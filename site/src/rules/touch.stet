// What a finger does to the pond while it's down.
import ./petal { TimeStep }
import ./plane { Point }
import ./pond { Pond }

pub table Tool | label: Str | hint: Str {
  nudge        | "Nudge"    | "Drag a flower, or stir the water"
  splash       | "Splash"   | "Tap the water to splash the flowers nearby"
  dunk         | "Dunk"     | "Press and hold a flower to push it under"
}

// `grip` is from the flower's middle to where it's held.
pub type Touch = towing(id: Int, grip: Point, to: Point) | dunking(id: Int) | stirring(last: Point)

// A finger that's trailed through the water leaves ripples this far apart.
const ripple_spacing = 110.0

// `drawn` is the flower whose paper is drawn at that spot.
pub fn begin(edit pond: Pond, tool: Tool, at: Point, drawn: Int? = none) -> Touch {
  match (tool, pond.flower_at(at, drawn).map(it => (it.id, it.position))) {
    (:splash, _) => pond.splash(at)
    (_, none) => pond.ripple(at, :tap)
    (:nudge, some((id, center))) => return :towing(id, at - center, at)
    (:dunk, some((id, _))) => {
      pond.dunk(id)
      return :dunking(id)
    }
  }

  :stirring(at)
}

pub fn Touch.move(edit self, edit pond: Pond, to: Point) {
  match self {
    :towing(id, grip, _) => self = :towing(id, grip, to)
    :stirring(last) if (to - last).length() > ripple_spacing => {
      pond.ripple(to, :trail)
      self = :stirring(to)
    }
    else => {}
  }
}

// Goes on holding for one more step.
pub fn Touch.hold(self, edit pond: Pond, step: TimeStep) {
  match self {
    :towing(id, grip, to) => if edit pond.flower(id) is some(flower) {
      pull = (to - grip - flower.position) * 30.0 - flower.velocity * 8.0
      flower.nudge(pull * (F64(step) / 1000.0), at: grip * 0.5)
    }
    :dunking(id) => pond.dunk(id)
    :stirring(_) => {}
  }
}
