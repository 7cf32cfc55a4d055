import ./samples { plain_flower }

fn names(parts: [Part]) -> Text {
  parts
    .map(part => match part {
      :base(_) => "base"
      :secret => "secret"
      :petal(pose) => "{pose.place.side}"
    })
    .join(" ")
}

test "shut petals are drawn as they were folded, and upright ones round the secret by nearness" {
  camera = Camera { spin: 0.0, tilt: 0.5 }
  shut = poses_of(Bloom(plain_flower(:lotus, [1, 4, 2, 5, 3, 0])), 0.0)
  expect names(back_to_front(camera, 6, 1, shut)) == "base 1 4 2 5 3 0"
  upright = shut.map(it => Pose { ..it, lift: pi / 2.0 })
  expect names(back_to_front(camera, 6, 1, upright)) == "base 0 5 1 secret 4 2 3"
}

test "a stub that rises beside a later spike is painted over it" {
  var design = plain_flower(:stub, [1, 3, 0, 2, 4, 5, 6])
  design.sheets[0].shapes[3] = :spike
  var poses = shut_poses(design)
  poses[0].lift = 0.3
  camera = Camera { spin: 3.0, tilt: 0.5 }
  expect names(back_to_front(camera, 7, 1, poses[..2])) == "base secret 3 1"
}

test "a spike whose tip is over a rising stub is painted over it, though it has lifted less" {
  var design = plain_flower(:stub, [0, 3, 1, 2, 4, 5, 6, 7])
  design.sheets[0].shapes[3] = :spike
  var poses = shut_poses(design)
  poses[0].lift = 0.58
  poses[1].lift = 0.4
  camera = Camera { spin: 5.76, tilt: 0.5 }
  expect names(back_to_front(camera, 8, 1, poses[..2])) == "base secret 0 3"
}
