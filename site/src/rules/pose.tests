import ./samples { jumbled_flower, plain_flower }

const top = Place { sheet: 0, side: 0 }
const top_tip = point(0.0, -250.0)

test "a tip swings from over the middle, through upright, to flat" {
  crease = layout.crease(6, top)
  for (degrees, y, z) in [(0, 50.0, 0.0), (90, -100.0, 150.0), (180, -250.0, 0.0)] {
    pose = Pose { place: top, shape: :lotus, lift: radians(degrees * degree) }
    expect (pose.in_space(crease, top_tip) - vec3(0.0, y, z)).length() < 0.001
  }
}

test "wet petals that are held down swell and shiver, while the dry ones over them keep still" {
  var bloom = Bloom(plain_flower(:lotus, [0, 4, 1, 5, 2, 3]))
  bloom.touch_water(point(0.0, -80.0), 0)
  for _ in 0..40 { bloom.advance(50) }
  poses = poses_of(bloom, 2.0)
  expect poses.filter(it => it.swelling > 0.0).map(it => it.place.side) == [0, 1, 5]
  expect poses.filter(it => it.shiver != 0.0).map(it => it.place.side) == [0, 1, 5]
  expect poses.all(it => it.lift == 0.0 and it.shiver.abs() <= 0.022)
}

test "a bounce rises by about five degrees, and has died away in a second" {
  expect bounce(0) == 0.0 and bounce(140).to_degrees().is_near(5.0, 0.1)
  for rested in 1000..3000 { expect bounce(rested).to_degrees() < 0.4 }
}

fn names(parts: [Part]) -> Text {
  parts
    .map(part => match part {
      :base(_) => "base"
      :secret => "secret"
      :petal(pose) => "{pose.place.side}"
    })
    .join(" ")
}

test "shut petals are drawn as they were folded, and upright ones round the secret by nearness" {
  camera = Camera { spin: 0.0, tilt: 0.5 }
  shut = poses_of(Bloom(plain_flower(:lotus, [1, 4, 2, 5, 3, 0])), 0.0)
  expect names(camera.back_to_front(6, 1, shut)) == "base 1 4 2 5 3 0"
  upright = shut.map(it => Pose { ..it, lift: pi / 2.0 })
  expect names(camera.back_to_front(6, 1, upright)) == "base 0 5 1 secret 4 2 3"
}

test "a limp petal keeps its shape in the bud, and is fully crumpled once it's down" {
  var bloom = Bloom(plain_flower(:lotus, [0, 1, 2, 3, 4]))
  bloom.touch_water(point(0.0, 0.0), 0)
  bloom.drench(full)
  while bloom.petals[4].rested == 0 { bloom.advance(50) }
  expect poses_of(bloom, 0.0).map(it => it.crumple) == [0, 0, 0, 0, 8]
}

test "a stub that rises beside a later spike is painted over it" {
  var design = plain_flower(:stub, [1, 3, 0, 2, 4, 5, 6])
  design.sheets[0].shapes[3] = :spike
  var poses = shut_poses(design)
  poses[0].lift = 0.3
  expect names(Camera { spin: 3.0, tilt: 0.5 }.back_to_front(7, 1, poses[..2])) == "base secret 3 1"
}

test "a spike whose tip is over a rising stub is painted over it, though it has lifted less" {
  var design = plain_flower(:stub, [0, 3, 1, 2, 4, 5, 6, 7])
  design.sheets[0].shapes[3] = :spike
  var poses = shut_poses(design)
  poses[0].lift = 0.58
  poses[1].lift = 0.4
  expect names(Camera { spin: 5.76, tilt: 0.5 }.back_to_front(8, 1, poses[..2]))
    == "base secret 0 3"
}

test "a secret comes in gently, from when a petal over it passes 9° until one is upright" (
  sides: Sides,
  sheets: SheetCount,
  seed: u16,
) {
  var bloom = Bloom(jumbled_flower(sides, sheets, seed)), before = 0.0
  bloom.touch_water(point(0.0, -80.0), 0)
  while not bloom.is_open() {
    bloom.advance(16)

    // The innermost petals are at the bottom of the pile.
    lift = bloom.petals[..sides].map(it => it.lift).max() else panic("there are petals")
    opacity = secret_opacity(sheets, poses_of(bloom, 0.0))
    expect (opacity > 0.0) == (lift > 9 * degree) and (opacity == 1.0) == (lift >= 90 * degree)
    expect before <= opacity < before + 0.05
    before = opacity
  }
}
