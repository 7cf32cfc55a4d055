// What the page calls things.
import ./rules/layout { Level, Place }

pub table sheet_name(sheet: Level, sheets: Int) -> Str {
  0 | _ => "outer"
  1 | 3 => "middle"
  _ | _ => "inner"
}

pub fn petal_name(place: Place, sheets: Int) -> Text {
  number = place.side + 1
  if sheets == 1 { "petal {number}" } else { "{sheet_name(place.sheet, sheets)} petal {number}" }
}
