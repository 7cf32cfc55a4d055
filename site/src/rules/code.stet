// A design as a short text, for a link or for the browser's storage.
//
// The text has five parts with dots between them:
// - the version, and a digit each for the sides, the sheets, the paper and the secret
// - for each sheet, a digit for its dye and one for each petal's shape. A link has only the sheets
//   and petals that are in use.
// - the sides of the folded petals, in order
// - the message in base64, so that nobody reads it by glancing at the link
// - a checksum of the rest. It shows up damage, and keeps the text from ending in punctuation,
//   which a chat would leave out of the link. Version 1 has none.
//
// A digit is a position in a table, so new shapes, dyes, papers and secrets go at the ends of
// theirs.
import codec
import crc
import ./design { Design, SheetCount }
import ./layout { Place, Sides, most_sheets, most_sides }
import ./shapes { Shape }
import ./supplies { Dye, Message, Paper, Secret }

const version = 2

// This is for a link, and leaves out a message that was written and then swapped for a picture.
pub fn encode(design: Design) -> Text {
  message = if design.secret == :message { design.message } else { "" }
  write(Design { ..design, message }, design.folding.sheets, design.folding.sides)
}

// This is for storage, and keeps what's been put aside too.
pub fn encode_whole(design: Design) -> Text { write(design, most_sheets, most_sides) }

fn write(design: Design, sheets: SheetCount, sides: Sides) -> Text {
  folding = design.folding
  head = [version, folding.sides, folding.sheets, Int(design.paper), Int(design.secret)]
  cuts = design.sheets[..sheets].flat_map(
    sheet => [Int(sheet.dye)] + sheet.shapes[..sides].map(shape => Int(shape))
  )
  folds = folding.order.map(place => place.side)
  message = codec.base64_url(design.message)
  with_checksum("{to_digits(head)}.{to_digits(cuts)}.{to_digits(folds)}.{message}")
}

fn with_checksum(body: Str) -> Text { "{body}.{crc.crc32(0, body).hex(8)}" }

pub fn decode(text: Str) -> Design? {
  if text.starts_with("1") { return from_body(text) }
  (body, _) = text.cut_last('.')
  if text == with_checksum(body) { from_body(body) } else { none }
}

fn from_body(body: Str) -> Design? {
  [head, cuts, folds, message] = body.split('.').list() else return none
  [written_by, sides, sheets, paper, secret] = (try from_digits(head)) else return none
  if not 1 <= written_by <= version { return none }

  var design = Design()
  design.resize(try Sides.of(sides), try SheetCount.of(sheets))
  design.paper = try Paper.all.get(paper)
  design.secret = try Secret.all.get(secret)
  bytes = try codec.from_base64_exact(message, codec.base64_url_safe)
  design.message = try Message.of(try bytes.utf8())
  with_folds(try with_cuts(design, try from_digits(cuts)), try from_digits(folds))
}

fn with_cuts(take design: Design, digits: [Int]) -> Design? {
  is_whole = digits.size == most_sheets * (most_sides + 1)
  sheets = if is_whole { most_sheets } else { design.folding.sheets }
  sides = if is_whole { most_sides } else { design.folding.sides }
  if digits.size != sheets * (sides + 1) { return none }
  for sheet in 0..sheets {
    start = sheet * (sides + 1)
    design.sheets[sheet].dye = try Dye.all.get(digits[start])
    for side in 0..sides {
      design.sheets[sheet].shapes[side] = try Shape.all.get(digits[start + 1 + side])
    }
  }

  design
}

// The folds are made one by one, so a text can't describe a pile that nobody could fold.
fn with_folds(take design: Design, sides: [Int]) -> Design? {
  for side in sides {
    if not design.folding.fold(Place { sheet: design.folding.sheet_in_hand(), side }) {
      return none
    }
  }

  design
}

fn to_digits(numbers: [Int]) -> Text { numbers.map(it => "{it}").join("") }

fn from_digits(text: Str) -> List<Int>? {
  if text.bytes.all(it => it.is_digit()) { text.bytes.map(it => Int(it - '0')) } else { none }
}
