// What there is to choose from on the craft table, besides the petals' shapes.

// A petal fades from `pale` at its crease to `deep` at its tip, and its edge is drawn in `ink`.
pub table Dye | label: Str | pale: Literal | deep: Literal | ink: Literal {
  rose        | "Rose"     | "#ffe9ec"     | "#f2679b"     | "#b83a6c"
  coral       | "Coral"    | "#ffe6d2"     | "#f4704f"     | "#b5432b"
  gold        | "Gold"     | "#fff6d3"     | "#f7b731"     | "#b57b12"
  ivory       | "Ivory"    | "#fdf3d8"     | "#ffffff"     | "#ab9f85"
  sky         | "Sky"      | "#ecf8ff"     | "#5aa9ee"     | "#336fae"
  violet      | "Violet"   | "#f4ebff"     | "#a077e8"     | "#6a45ac"
}

// `pace` is how fast water creeps through it and swells it, as a percentage of notepaper's.
pub table Paper | label: Str  | remark: Str | pace: Int {
  newsprint     | "Newsprint" | "quick"     | 170
  notepaper     | "Notepaper" | "steady"    | 100
  card          | "Card"      | "slow"      | 55
}

pub const longest_message = 48

pub type Message = Text where it.char_count() <= longest_message

// What's drawn in the middle of the flower.
pub table Secret | label: Str {
  sun            | "Sun"
  moon           | "Moon"
  ladybug        | "Ladybug"
  message        | "Message"
}
