// What's drawn in the middle of a flower. Each drawing fits a circle of radius 100.
import unicode
import ../rules/supplies { Secret }

pub view SecretDrawing(secret: Secret, message: Str) {
  <g class="secret" data-secret={secret.name}>
    match secret {
      :sun => <Sun/>
      :moon => <Moon/>
      :ladybug => <Ladybug/>
      :message => <Note message={message}/>
    }
  </g>
}

view Sun() {
  for ray in 0..12 {
    <path class="ray" d="M -13 -60 L 0 -92 L 13 -60 Z" transform="rotate({ray * 30})"/>
  }
  <circle class="sun" r="58"/>
  <circle class="cheek" cx="-33" cy="12" r="10"/>
  <circle class="cheek" cx="33" cy="12" r="10"/>
  <path class="pen" d="M -31 -8 q 10 -14 20 0 M 11 -8 q 10 -14 20 0 M -18 18 q 18 22 36 0"/>
}

view Moon() {
  <circle class="night" r="86"/>
  <path class="moon" d="M 6 -62 A 62 62 0 1 0 54 32 A 52 52 0 0 1 6 -62 Z"/>
  <path class="pen" d="M -44 4 q 8 10 18 3 M -26 32 q 12 10 22 2"/>
  for i, (x, y, size) in [(38, -18, 1.0), (20, 4, 0.45), (46, -50, 0.55)] key i {
    <path
      class="moon"
      d="M 0 -20 Q 3 -3 20 0 Q 3 3 0 20 Q -3 3 -20 0 Q -3 -3 0 -20"
      transform="translate({x} {y}) scale({size})"
    />
  }
}

view Ladybug() {
  <path class="pen" d="M -10 -62 q -6 -20 -22 -22 M 10 -62 q 6 -20 22 -22"/>
  <path class="pen" d="M -68 -24 L 68 44 M 68 -24 L -68 44 M -76 10 H 76"/>
  <circle class="spot" cy="-44" r="28"/>
  <ellipse class="shell" cy="14" rx="56" ry="60"/>
  <path class="pen" d="M 0 -45 V 73"/>
  for i, (x, y) in [(24, -14), (34, 20), (18, 48)] key i {
    <circle class="spot" cx={x} cy={y} r="10"/>
    <circle class="spot" cx={-x} cy={y} r="10"/>
  }
}

// A blank note gets a heart.
view Note(message: Str) {
  live lines = wrap(message)
  live widest = @lines.map(width_of).max() else 1.0
  live size = min(min(160.0 / @widest, 115.0 / F64(max(@lines.size, 1))), 70.0)

  if @lines.is_empty() {
    <path class="shell" d="M 0 58 C -110 -14 -40 -86 0 -30 C 40 -86 110 -14 0 58 Z"/>
  }
  for i, line in @lines key i {
    <text font-size={@size} y={(F64(i) - F64(@lines.size - 1) / 2.0) * @size * 1.1}>{line}</text>
  }
}

const line_length = 13

// Breaks a message between its words, and within any word that's longer than a line.
fn wrap(message: Str) -> List<Text> {
  var lines = List<Text>()
  for word in message.words() {
    for letters in unicode.graphemes(word).list().chunks(line_length) {
      piece = letters.join("")
      if edit lines.last() is some(line) and line.char_count() + letters.size < line_length {
        line.add(" {piece}")
      } else {
        lines.push(piece)
      }
    }
  }

  lines
}

// About how wide a line is, as a multiple of its font's size. What isn't known to be narrow counts
// as wide, so that the writing stays on the paper.
fn width_of(line: Str) -> F64 {
  var width = 0.0
  for letter in line.chars {
    width += match letter {
      'M' | 'W' | 'm' | 'w' | '%' | '&' | '@' => 0.95
      'A'..='Z' => 0.72
      ' '..='~' => 0.52
      _ if unicode.is_lower(letter) => 0.85
      else => 1.1
    }
  }

  width
}

expect wrap("  You are my   sunshine ") == ["You are my", "sunshine"]
expect wrap("I loooooooooooooove you") == ["I", "loooooooooooo", "oove you"]
expect wrap(" ").is_empty()
expect width_of("hello") < width_of("HELLO") < width_of("こんにちは")

test "wrapping loses no letter, and keeps them in order" (message: Text) {
  expect wrap(message).join("").replace(" ", "") == message.words().list().join("")
}
