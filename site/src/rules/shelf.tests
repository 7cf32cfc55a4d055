import ./design { Sheet }
import ./samples { plain_flower }

const start = Moment.from_ms(1_800_000_000_000)

fn shelf_of(designs: [Design]) -> Shelf {
  var shelf = Shelf { flowers: [] }
  for design in designs {
    shelf.flowers.push(shelf.next_place(design, "token", start) else panic("there's room"))
  }

  shelf
}

test "a flower keeps its label and pales until it's dry, and counts the seconds down" {
  (came_as, seconds) =
    each((Condition.damp, 10), (Condition.wet, 20), (Condition.soggy, 30), (Condition.limp, 40))
  kept = Kept { ..shelf_of([Design()]).flowers[0], came_as }
  expect kept.stain(start) == came_as.stain
  for passed in 0..seconds {
    now = start + 1s * passed
    expect kept.seconds_left(now) == seconds - passed
    expect kept.seconds_left(now + 999ms) == seconds - passed
    expect kept.condition(now + 999ms) == came_as and kept.stain(now + 1s) < kept.stain(now)
  }

  for now in [start + 1s * seconds, start + 24h * 36_500, start - 1h] {
    expect (kept.condition(now), kept.seconds_left(now), kept.stain(now)) == (:dry, 0, 0.0)
  }
}

test "a full shelf has no next place, and a gap in it is filled at the end" {
  var shelf = shelf_of(List.filled(12, Design()))
  expect shelf.next_place(Design(), "new", start) is none
  _ = shelf.flowers.remove(2)
  kept = shelf.next_place(Design(), "new", start - 1h) else panic("there's room")
  expect Shelf.oldest_first([kept] + shelf.flowers.reversed()).flowers == shelf.flowers + [kept]
}

test "flowers are alike only if their cut, colors, paper, folds and secret all are" {
  kept = Design { ..plain_flower(:lotus, [0, 1, 2, 3, 4]), secret: :message, message: "Boo" }
  shelf = shelf_of([Design(), kept])
  var other = copy kept
  other.sheets[2] = Sheet(:sky, :heart)
  other.folding.unfold_to(4)
  expect shelf.has_one_like(other)

  match each(0..6) {
    0 => other.cut_to_next_shape(kept.folding.order[3])
    1 => other.sheets[0].dye = :gold
    2 => other.paper = :card
    3 => other.folding = plain_flower(:lotus, [0, 1, 2, 4, 3]).folding
    4 => other.secret = :moon
    else => other.message = "Boo!"
  }

  expect not shelf.has_one_like(other)
}
