import ./plane { point }
import ./samples { plain_flower }

const top = Place { sheet: 0, side: 0 }
const top_tip = point(0.0, -250.0)

test "a tip swings from over the middle, through upright, to flat" {
  crease = layout.crease(6, top)
  for (degrees, y, z) in [(0, 50.0, 0.0), (90, -100.0, 150.0), (180, -250.0, 0.0)] {
    pose = Pose { place: top, shape: :lotus, lift: radians(degrees * degree) }
    expect (pose.in_space(crease, top_tip) - vec3(0.0, y, z)).length() < 0.001
  }
}

test "wet petals that are held down swell and shiver, while the dry ones over them keep still" {
  var bloom = Bloom(plain_flower(:lotus, [0, 4, 1, 5, 2, 3]))
  bloom.touch_water(point(0.0, -80.0), 0)
  for _ in 0..40 { bloom.advance(50) }
  poses = poses_of(bloom, 2.0)
  expect poses.filter(it => it.swelling > 0.0).map(it => it.place.side) == [0, 1, 5]
  expect poses.filter(it => it.shiver != 0.0).map(it => it.place.side) == [0, 1, 5]
  expect poses.all(it => it.lift == 0.0 and it.shiver.abs() <= 0.022)
}

test "a bounce rises by about five degrees, and has died away in a second" {
  expect bounce(0) == 0.0 and bounce(140).to_degrees().is_near(5.0, 0.1)
  for rested in 1000..3000 { expect bounce(rested).to_degrees() < 0.4 }
}

test "a limp petal keeps its shape in the bud, and is fully crumpled once it's down" {
  var bloom = Bloom(plain_flower(:lotus, [0, 1, 2, 3, 4]))
  bloom.touch_water(point(0.0, 0.0), 0)
  bloom.drench(full)
  while bloom.petals[4].rested == 0 { bloom.advance(50) }
  expect poses_of(bloom, 0.0).map(it => it.crumple) == [0, 0, 0, 0, 8]
}
