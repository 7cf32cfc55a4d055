import ./design { Design }
import ./plane { point }

// A shut flower has landed in the middle of a pond, whose ripples have died away.
fn still_pond() -> Pond {
  var pond = Pond { reach: point(900.0, 750.0) }
  _ = pond.float(Design { ..Design(), paper: :card }, 0.0)
  for _ in 0..60 { pond.advance(50) }
  pond.flowers[0].position = point(0.0, 0.0)
  expect pond.ripples.is_empty()
  pond
}

fn hold_for(edit pond: Pond, finger: Touch, ms: Int) {
  for _ in 0..ms / 50 {
    finger.hold(edit pond, 50)
    pond.advance(50)
  }
}

test "a flower is towed by the spot where it was taken hold of" {
  var pond = still_pond()
  var finger = begin(edit pond, :nudge, point(80.0, -40.0))
  finger.move(edit pond, point(380.0, 160.0))
  hold_for(edit pond, finger, 2000)
  expect (pond.flowers[0].position - point(300.0, 200.0)).length() < 5.0
  expect pond.flowers[0].bloom.sogginess == 0
}

test "a finger on the water leaves a trail of ripples, and wets no flower" {
  var pond = still_pond()
  var finger = begin(edit pond, each(Tool.nudge, Tool.dunk), point(150.0, 0.0))
  for y in [60.0, 120.0, 180.0, 240.0] { finger.move(edit pond, point(150.0, y)) }
  expect pond.ripples.map(it => (it.center.x, it.center.y))
    == [(150.0, 0.0), (150.0, 120.0), (150.0, 240.0)]
  hold_for(edit pond, finger, 1000)
  expect pond.flowers[0].bloom.sogginess == 0
}

test "a splash soaks a flower less the farther off it is" {
  // The flower's edge is 115 from its middle, and the drops fly 300.
  (x, sogginess) = each((0.0, 12_500), (115.0, 12_500), (265.0, 6250), (415.0, 0))
  var pond = still_pond()
  _ = begin(edit pond, :splash, point(x, 0.0))
  expect pond.flowers[0].bloom.sogginess == sogginess
  expect pond.ripples.map(it => it.center) == [point(x, 0.0)]
}

test "three seconds under a finger leave a flower limp, and no other" {
  var pond = still_pond()
  _ = pond.float(Design(), 0.0)
  finger = begin(edit pond, :dunk, point(30.0, 30.0))
  hold_for(edit pond, finger, 2950)
  expect not pond.flowers[0].bloom.is_limp()
  hold_for(edit pond, finger, 50)
  expect pond.flowers[0].bloom.is_limp() and pond.flowers[1].bloom.sogginess == 0
}
