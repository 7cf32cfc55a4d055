// What the page calls things.
import ./rules/bloom { Hindrance }
import ./rules/design { Design }
import ./rules/floater { Floater }
import ./rules/layout { Level, Place }

pub table sheet_name(sheet: Level, sheets: Int) -> Str {
  0 | _ => "outer"
  1 | 3 => "middle"
  _ | _ => "inner"
}

pub fn petal_name(place: Place, sheets: Int) -> Text {
  number = place.side + 1
  if sheets == 1 { "petal {number}" } else { "{sheet_name(place.sheet, sheets)} petal {number}" }
}

pub fn flower_name(design: Design) -> Text {
  colors = Set.of(design.sheets[..design.folding.sheets].map(it => it.dye.label))
  "{colors.keys().join("-")} flower"
}

// What's happening to a flower. Here a petal's number says when it was folded.
pub fn news(flower: Floater) -> Text {
  bloom = flower.bloom
  if not flower.has_landed { return "Gently does it…" }
  if bloom.is_open() {
    state = if bloom.is_limp() { "It has gone limp." } else { "Wide open!" }
    return "{state} {discovery(flower.design)}"
  }

  straining = bloom.numbers_at(:straining).size
  below = if straining == 0 {
    ""
  } else {
    " {straining.with_noun("crease is", "creases are")} straining."
  }

  match bloom.numbers_at(:opening) {
    [] => {
      top = bloom.numbers_at(:dry).last() else panic("the top petal would lift if it were wet")
      "Water is creeping toward petal {top}.{below}"
    }
    [number] => "Petal {number} is lifting.{below}"
    numbers => "{numbers.size} petals are lifting.{below}"
  }
}

pub fn why_no_flick(at: Int, hindrance: Hindrance) -> Text {
  match hindrance {
    :free => "Petal {at + 1} is already free."
    :under(upper) => "Petal {at + 1} is under petal {upper + 1}."
    :dry => "Petal {at + 1}’s crease is still dry."
  }
}

fn discovery(design: Design) -> Text {
  if design.has_message() { return "It says “{design.message.trim()}”" }
  picture = if design.secret == :message { "heart" } else { design.secret.name }
  "There’s a {picture} inside."
}
