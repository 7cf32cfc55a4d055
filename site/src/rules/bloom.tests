import ./design { SheetCount }
import ./layout { Sides }
import ./plane { point }
import ./samples { jumbled_flower, plain_flower }

// The water touches just inside the crease on side 0.
fn floated(design: Design) -> Bloom {
  var bloom = Bloom(design)
  bloom.touch_water(point(0.0, -80.0), 0)
  bloom
}

fn run(edit bloom: Bloom, ms: Int) {
  for _ in 0..ms / 50 { bloom.advance(50) }
}

fn ms_to_open(take bloom: Bloom) -> Int {
  var ms = 0
  while not bloom.is_open() and ms < 120_000 {
    bloom.advance(50)
    ms += 50
  }

  ms
}

fn sides_as_they_came_free(bloom: Bloom) -> List<Int> {
  bloom.free_order().map(at => bloom.pile.folds[at].place.side)
}

test "a flower that water hasn't touched stays shut" {
  var bloom = Bloom(plain_flower(:lotus, [0, 1, 2, 3, 4]))
  run(edit bloom, 60_000)
  expect bloom.petals.all(it => it == Petal {})
}

test "long petals come free in the reverse of their folding order" {
  var bloom = floated(plain_flower(:lotus, [0, 4, 1, 5, 2, 3]))
  run(edit bloom, 20_000)
  expect bloom.is_open() and sides_as_they_came_free(bloom) == [3, 2, 5, 1, 4, 0]
}

test "wet petals strain under a dry one, and can't lift it" {
  var bloom = floated(plain_flower(:lotus, [0, 4, 1, 5, 2, 3]))
  run(edit bloom, 2000)
  expect List.filled_by(6, at => bloom.stage(at))
    == [:straining, :dry, :straining, :straining, :dry, :dry]
  expect bloom.petals[0].strain > 0 and bloom.petals.all(it => it.lift == 0)
}

test "petals that don't overlap open as the water reaches them, whichever was folded first" {
  var bloom = floated(plain_flower(:stub, [1, 3, 5, 0, 2, 4]))
  run(edit bloom, 20_000)
  expect sides_as_they_came_free(bloom)[0] == 0
}

test "the layers come free from the outside in, even if they're short and are wetted from inside" {
  var design = Design()
  design.resize(5, 3)
  for sheet in 0..3 { design.cut_sheet(sheet, :stub) }
  var bloom = Bloom(design.folded_shut())
  bloom.touch_water(point(0.0, 0.0), 2)
  run(edit bloom, 60_000)
  expect bloom.free_order().map(at => bloom.pile.folds[at].place.sheet)
    == [0, 0, 0, 0, 0, 1, 1, 1, 1, 1, 2, 2, 2, 2, 2]
}

test "every flower opens within a minute, however it's cut, folded and soaked" (
  sides: Sides,
  sheets: SheetCount,
  seed: u16,
  soaking: Amount,
) {
  var bloom = floated(jumbled_flower(sides, sheets, seed))
  bloom.drench(soaking)
  expect ms_to_open(bloom) < 60_000
}

test "so does the slowest: limp card, with every petal over all that came before" {
  var design = Design { ..Design(), paper: :card }
  design.resize(8, 3)
  var bloom = floated(design.folded_shut())
  bloom.drench(full)
  expect ms_to_open(bloom) < 60_000
}

test "thicker paper takes longer to open" {
  design = plain_flower(:round, [0, 1, 2, 3, 4])
  times = Paper.all.map(paper => ms_to_open(floated(Design { ..design, paper })))
  expect times[0] < times[1] < times[2]
}

test "floating never makes a flower limp, but enough drenching does, and lays it flat" {
  var bloom = floated(plain_flower(:round, [0, 1, 2, 3, 4]))
  run(edit bloom, 120_000)
  bloom.drench(full - 1)
  expect not bloom.is_limp() and bloom.petals.all(it => it.lift == 170 * degree)
  bloom.drench(1)
  run(edit bloom, 1000)
  expect bloom.is_limp() and bloom.petals.all(it => it.lift == 180 * degree)
}

// When each petal comes free, in milliseconds, and then when the last comes to rest.
fn moments(take bloom: Bloom) -> List<Int> {
  var ms = 0, found = List<Int>()
  while bloom.petals.any(it => it.rested == 0) {
    bloom.advance(16)
    ms += 16
    while found.size < bloom.free_count { found.push(ms) }
  }

  found + [ms]
}

// These were recorded before petals could be flicked.
test "a flower that's left alone opens at the moments that it always has" {
  card = floated(Design { ..plain_flower(:lotus, [0, 1, 2, 3, 4, 5]), paper: :card })
  expect moments(card) == [4048, 8704, 12384, 13152, 13920, 14688, 14832]
  var limp = floated(jumbled_flower(5, 2, 7))
  limp.drench(full)
  expect moments(limp) == [5488, 7040, 8592, 10144, 11696, 13248, 14800, 16352, 17904, 19456, 19744]
  expect moments(floated(jumbled_flower(5, 3, 1))) == [
    10848, 11616, 12512, 13280, 14048, 15200, 15968, 16736, 17504, 18272, 19040, 19808, 20576,
    21344, 22112, 22160,
  ]
}

test "a flick is refused for a petal that's dry, under another or free, and isn't remembered" {
  var bloom = floated(plain_flower(:lotus, [0, 4, 1, 5, 2, 3]))
  run(edit bloom, 2000)

  // The first is wet and the fifth is dry.
  expect [0, 4, 5].map(at => bloom.hindrance(at)) == [:under(5), :under(5), :dry]
  before = copy bloom
  for at in 0..6 { bloom.flick(at) }
  expect bloom == before

  while bloom.free_count == 0 { bloom.advance(50) }
  expect [0, 4, 5].map(at => bloom.hindrance(at)) == [:under(4), none, :free]
}

test "a petal can be flicked just when it's lifting, and is then free within 400 ms" (
  sides: Sides,
  sheets: SheetCount,
  seed: u16,
  soaking: Amount,
  step: TimeStep,
) {
  var bloom = floated(jumbled_flower(sides, sheets, seed))
  bloom.drench(soaking)
  var left_alone = copy bloom
  while not bloom.is_open() {
    lifting = bloom.numbers_at(:opening)
    for at in 0..bloom.petals.size {
      expect (bloom.hindrance(at) is none) == lifting.has(at + 1)
      bloom.flick(at)
    }

    for _ in 0..Int(400).ceil_div(step) { bloom.advance(step) }
    expect lifting.all(number => bloom.stage(number - 1) == :free)
  }

  // They all come to rest where they would have.
  run(edit bloom, 1000)
  run(edit left_alone, 61_000)
  expect bloom.petals.map(it => it.lift) == left_alone.petals.map(it => it.lift)
  expect bloom.sogginess == soaking
}

test "a flicked petal swings, and a second flick doesn't hurry it" {
  var bloom = floated(Design { ..plain_flower(:lotus, [0, 1, 2, 3, 4, 5]), paper: :card })
  while bloom.stage(5) != :opening { bloom.advance(50) }
  bloom.flick(5)
  run(edit bloom, 100)
  expect 30 * degree < bloom.petals[5].lift < 35 * degree
  before = copy bloom
  bloom.flick(5)
  expect bloom == before
}
