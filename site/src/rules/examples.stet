// The flowers that are on the pond when the page opens.
import ./design { Design, Sheet }
import ./frame { Frame }
import ./pond { Pond }
import ./supplies { Secret }

fn example(sides: Int, sheets: [Sheet], secret: Secret) -> Design {
  var design = Design { ..Design(), secret }
  design.resize(sides, sheets.size)
  for at, sheet in sheets { design.sheets[at] = sheet }
  design
}

// One is open, one is partway, and the last is just being set down.
pub fn welcoming_pond(box: Frame) -> Pond {
  var pond = Pond { reach: box.reach(), covered: box.covered() }
  lotus = [Sheet(:rose, :lotus), Sheet(:rose, :lotus), Sheet(:ivory, :lotus)]
  _ = pond.float(example(8, lotus, :sun), 1.0)
  run(edit pond, 30)
  _ = pond.float(example(7, [Sheet(:violet, :tulip), Sheet(:sky, :round)], :moon), 3.0)
  run(edit pond, 9)
  _ = pond.float(example(6, [Sheet(:gold, :heart)], :ladybug), 5.0)
  pond
}

fn run(edit pond: Pond, seconds: Int) {
  for _ in 0..seconds * 20 { pond.advance(50) }
}
