// The flower on its mat, where each petal can be pressed.
import ../drawing/flower { Flower }
import ../drawing/paths
import ../rules/camera { Camera }
import ../rules/layout { Place }
import ../rules/petal
import ../rules/plane { Point, point }
import ../rules/pose { Pose }
import ../words
import ./craft

const from_above = Camera { spin: 0.0, tilt: 0.16 }

pub view Mat() {
  live folding = craft.draft.folding

  <svg viewBox="-290 -290 580 580" role="group" aria-label="Your flower">
    <Flower design={craft.draft} poses={craft.hands.poses(craft.draft)} camera={from_above}/>
    // The petals move about and change places, so presses go to outlines that stay where they are.
    for place in @folding.places().sorted_by(it => it.sheet) key (place.sheet, place.side) {
      <Handle place={place}/>
    }
  </svg>
}

// Where a point of a petal's shape is in the picture, while that petal is open.
fn when_open(place: Place, at: Point) -> Point {
  crease = layout.crease(craft.draft.folding.sides, place)
  lift = pose.radians(petal.resting_lift(place.sheet, 0))
  open = Pose { place, shape: craft.draft.shape_at(place), lift }
  from_above.picture(open.in_space(crease, crease.locate(at)))
}

view Handle(place: Place) {
  live folding = craft.draft.folding
  live verb = if craft.step == :cut { "Reshape" } else { "Fold" }
  live turn = craft.shown_order.find(place)
  live outline = craft.draft.shape_at(place).outline().map(it => when_open(place, it))
  live middle = when_open(place, point(0.0, craft.draft.shape_at(place).length() * 0.58))

  <g
    class="handle"
    class.folded={@turn is not none}
    role="button"
    tabindex={if @turn is none { 0 } else { -1 }}
    aria-label="{@verb} {words.petal_name(place, @folding.sheets)}"
    aria-disabled={@turn is not none}
    on.click={craft.press_petal(place)}
    on.keydown.enter={craft.press_petal(place)}
    on.keydown.space.prevent={craft.press_petal(place)}
  >
    <path d={paths.polygon(@outline)}/>
    if @turn is some(turn) and place.sheet == @folding.sheet_in_hand() {
      <text x={@middle.x} y={@middle.y}>"{turn + 1}"</text>
    } else if craft.step == :fold and @folding.can_fold(place) {
      <circle cx={@middle.x} cy={@middle.y} r="9"/>
    }
  </g>
}
