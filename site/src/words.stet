// What the page calls things.
import ./rules/design { Design }
import ./rules/layout { Level, Place }

pub table sheet_name(sheet: Level, sheets: Int) -> Str {
  0 | _ => "outer"
  1 | 3 => "middle"
  _ | _ => "inner"
}

pub fn petal_name(place: Place, sheets: Int) -> Text {
  number = place.side + 1
  if sheets == 1 { "petal {number}" } else { "{sheet_name(place.sheet, sheets)} petal {number}" }
}

pub fn flower_name(design: Design) -> Text {
  colors = Set.of(design.sheets[..design.folding.sheets].map(it => it.dye.label))
  "{colors.keys().join("-").lower_ascii()} flower"
}
