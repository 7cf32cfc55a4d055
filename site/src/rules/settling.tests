// Where flowers come to rest in the picture, on ponds of every shape that the page gives them.
import random
import ./camera { Camera }
import ./floater { Floater }
import ./frame { Frame, in_picture, tilt }
import ./plane { point }
import ./pond { Pond }
import ./pose
import ./samples { jumbled_flower }
import ./touch
import ./layout

const tools_height = 82.0

// How many pixels down the highest bit of a flower's paper is drawn.
fn top_of(flower: Floater, box: Frame) -> F64 {
  camera = Camera { spin: flower.spin, tilt }
  heights = pose.poses_of(flower.bloom, 0.0).flat_map(it => {
    crease = layout.crease(flower.bloom.pile.sides, it.place)
    crease.open_outline(it.shape).map(corner => camera.picture(it.in_space(crease, corner)).y)
  })

  highest = heights.min() else panic("a flower has petals")
  (box.corner().y + in_picture(flower.position).y + highest) * box.pixels_per_unit()
}

fn run(edit pond: Pond, seconds: Int) {
  for _ in 0..seconds * 20 { pond.advance(50) }
}

test "any flowers that are left alone settle below the tools, and leave each other room" {
  set_time_limit(120s)
  (width, height) = each(
    (328.0, 320.0),
    (340.0, 371.0),
    (390.0, 464.0),
    (557.0, 320.0),
    (900.0, 320.0),
    (900.0, 632.0),
  )
  box = Frame { width, height, tools_height }
  var pond = Pond { reach: box.reach(), covered: box.covered() }, rng = random.new(each(1..=4))
  is_largest = rng.below(2) == 0
  for _ in 0..each(3, 6) {
    var design = jumbled_flower(5 + rng.below(4), 1 + rng.below(3), u16(rng.below(60_000)))
    if is_largest { design.cut_sheet(0, :spike) }
    _ = pond.float(design, rng.float() * 6.0)
    run(edit pond, rng.below(6))
  }

  // Someone has dragged one of them right to the top.
  pond.flowers[0].position = point(0.0, -pond.reach.y)
  run(edit pond, 30)
  for _ in 0..12 {
    run(edit pond, 5)
    for a in pond.flowers {
      expect top_of(a, box) > tools_height
      expect pond.flowers.all(
        b => a.id == b.id or (a.position - b.position).length() > 0.8 * (a.radius() + b.radius())
      )
    }
  }
}

test "a flower can still be held under the tools, and isn't flung across the pond when it's let go" {
  box = Frame { width: 390.0, height: 464.0, tools_height }
  var pond = Pond { reach: box.reach(), covered: box.covered() }
  _ = pond.float(jumbled_flower(6, 1, 0), 0.0)
  run(edit pond, 30)
  var finger = touch.begin(edit pond, :nudge, pond.flowers[0].position)
  spot = box.on_pond(point(195.0, 80.0))
  finger.move(edit pond, spot)
  for _ in 0..60 {
    finger.hold(edit pond, 50)
    pond.advance(50)
  }

  expect (pond.flowers[0].position - spot).length() < 5.0
  run(edit pond, 10)
  expect tools_height < top_of(pond.flowers[0], box) < tools_height + 80.0
}
