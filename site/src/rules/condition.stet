// How wet a flower is.
import ./bloom { Bloom }
import ./petal { full }

// `stain` is how much the water darkens the paper, from 0 to 1.
pub table Condition | stain: F64 | seconds_to_dry: Int {
  dry               | 0.0        | 0
  damp              | 0.38       | 10
  wet               | 0.44       | 20
  soggy             | 0.5        | 30
  limp              | 0.56       | 40
}

pub fn of(bloom: Bloom) -> Condition {
  // It's called dry just when no water has touched it, and damp when none has come from above.
  claim (result == :dry) == (bloom.wetness.blots.is_empty() and bloom.sogginess == 0)
  claim (result == :damp) == (not bloom.wetness.blots.is_empty() and bloom.sogginess == 0)

  // So a flower that has begun to open is never called dry.
  claim result != :dry or bloom.petals.all(it => it.lift == 0 and it.swelling == 0)

  if bloom.is_limp() { return :limp }
  if bloom.sogginess >= full / 2 { return :soggy }
  if bloom.sogginess > 0 { return :wet }
  if bloom.wetness.blots.is_empty() { :dry } else { :damp }
}
