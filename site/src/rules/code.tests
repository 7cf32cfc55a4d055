import ./samples { jumbled_flower, plain_flower }

test "links that have been sent go on meaning the same flower" {
  var design = plain_flower(:heart, [1, 4, 2, 0, 3])
  design.sheets[0].dye = :sky
  design.paper = :card
  design.secret = :message
  design.message = "Hi ☀"
  expect encode(design) == "25123.422222.14203.SGkg4piA.bcd640fc"
  sent = each("15123.422222.14203.SGkg4piA", "25123.422222.14203.SGkg4piA.bcd640fc")
  expect decode(sent).map(it => encode(it)) == encode(design)
}

test "a flower reads back as it was written, however far it's folded" (
  sides: Sides,
  sheets: SheetCount,
  seed: u16,
  kept: u8,
  message: Message,
) {
  var design = Design { ..jumbled_flower(sides, sheets, seed), secret: :message, message }
  design.folding.unfold_to(kept)
  expect decode(encode(design)) == design
}

test "a flower that's written whole reads back with all that was put aside" (
  sides: Sides,
  sheets: SheetCount,
  seed: u16,
  dyes: (Dye, Dye, Dye),
  secret: Secret,
  message: Message,
) {
  var design = Design { ..jumbled_flower(8, 3, seed), secret, message }
  for sheet, dye in [dyes.0, dyes.1, dyes.2] { design.sheets[sheet].dye = dye }
  design.folding = jumbled_flower(sides, sheets, seed).folding
  expect decode(encode_whole(design)) == design
}

test "a text that's cut short or changed anywhere is never taken for another flower" (
  sides: Sides,
  sheets: SheetCount,
  seed: u16,
  secret: Secret,
  message: Message,
  stray: u8,
) {
  text = encode(Design { ..jumbled_flower(sides, sheets, seed), secret, message })
  for at in 0..text.size {
    (before, after) = (text[..at], text[at + 1..])
    for damaged in [before + "", before + after, "{before}{stray % 10}{after}"] {
      expect damaged == text or decode(damaged) is none
    }
  }
}

// Whatever finds a link in a chat leaves out any punctuation at its end.
test "a text needs no escaping in a link, and ends in a letter or a digit" (
  secret: Secret,
  message: Message,
) {
  text = encode(Design { ..Design(), secret, message })
  expect text.bytes.all(it => it is 'a'..='z' | 'A'..='Z' | '0'..='9' | '.' | '-' | '_')
  expect text[text.size - 1] is not '.' | '-' | '_'
}

test "a message that isn't the secret is left out" {
  expect encode(Design { ..Design(), message: "private" }) == encode(Design())
}

test "a damaged text is refused" {
  text = each(
    "",
    "15123.422222",
    "25123.422222.14203.",
    "35123.422222.14203..7e4267c7",
    "14123.42222.1203.",
    "15423.422222.14203.",
    "15193.422222.14203.",
    "15123.42222.14203.",
    "15123.422229.14203.",
    "15123.422222.14201.",
    "15123.422222.14205.",
    "15123.422222.142030.",
    "15123.422222.14x03.",
    "15123.422222.14203._w",
  )
  expect decode(text) is none
}

test "a message that's too long is refused" {
  expect decode("15123.422222..{codec.base64_url("é".repeat(48))}") is not none
  expect decode("15123.422222..{codec.base64_url("e".repeat(49))}") is none
}
