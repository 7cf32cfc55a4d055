import ./bloom { Bloom }
import ./design { SheetCount }
import ./layout { Sides }
import ./petal { degree }
import ./plane { point }
import ./pose { poses_of }
import ./samples { jumbled_flower }

test "a secret comes in gently, from when a petal over it passes 9° until one is upright" (
  sides: Sides,
  sheets: SheetCount,
  seed: u16,
) {
  var bloom = Bloom(jumbled_flower(sides, sheets, seed)), before = 0.0
  bloom.touch_water(point(0.0, -80.0), 0)
  while not bloom.is_open() {
    bloom.advance(16)

    // The innermost petals are at the bottom of the pile.
    lift = bloom.petals[..sides].map(it => it.lift).max() else panic("there are petals")
    shown = opacity(sheets, poses_of(bloom, 0.0))
    expect (shown > 0.0) == (lift > 9 * degree) and (shown == 1.0) == (lift >= 90 * degree)
    expect before <= shown < before + 0.05
    before = shown
  }
}
