import ./plane { Point, point }
import ./pose { Pose }
import ./samples { is_inside, plain_flower }

test "long petals meet in the middle, so each is under all that came after it" {
  pile = Pile(plain_flower(:lotus, [3, 0, 4, 1, 2]))
  expect pile.covers == [[1, 2, 3, 4], [2, 3, 4], [3, 4], [4], []]
}

test "a stub reaches only its neighbors" {
  pile = Pile(plain_flower(:stub, [0, 2, 4, 1, 3, 5]))
  expect pile.covers == [[3, 5], [3, 4], [4, 5], [], [], []]
}

test "every petal of the outer sheet covers the inner one, however short it is" {
  var design = Design()
  design.resize(5, 2)
  design.cut_sheet(0, :stub)
  design.folding.fold_the_rest()
  expect Pile(design).covers[4] == [5, 6, 7, 8, 9]
}

// A shut petal's outline as it's drawn, with `lean` from -1 to 1 saying how it's shivering.
fn as_drawn(sides: Sides, fold: Fold, lean: F64) -> List<Point> {
  crease = layout.crease(sides, fold.place)
  shiver = lean * pose.widest_shiver(fold.shape)
  shut = Pose { place: fold.place, shape: fold.shape, lift: 0.0, shiver }
  crease.open_outline(fold.shape).map(it => shut.in_space(crease, it)).map(it => point(it.x, it.y))
}

// The slow way to tell: some of one outline is inside the other.
fn share_paper(a: [Point], b: [Point]) -> Bool { runs_into(a, b) or runs_into(b, a) }

fn runs_into(outline: [Point], other: [Point]) -> Bool {
  for i, corner in outline {
    next = outline[(i + 1) % outline.size]
    for eighth in 0..8 {
      if is_inside(corner.mix(next, F64(eighth) / 8.0), other) { return true }
    }
  }

  false
}

test "one petal of a sheet covers another just when they overlap, and no shiver joins two others" {
  sides: Sides = each(5..=8)
  sheet = each(0..3)
  for apart in 1..sides {
    for first in Shape.all {
      for second in Shape.all {
        lower = Fold { place: Place { sheet, side: 2 }, shape: first }
        upper = Fold { place: Place { sheet, side: (2 + apart) % sides }, shape: second }
        is_covered = covers_of(sides, [lower, upper], 0) == [1]
        expect is_covered == share_paper(as_drawn(sides, lower, 0.0), as_drawn(sides, upper, 0.0))
        if is_covered { continue }
        for (a, b) in [(-1.0, -1.0), (-1.0, 1.0), (1.0, -1.0), (1.0, 1.0)] {
          expect not share_paper(as_drawn(sides, lower, a), as_drawn(sides, upper, b))
        }
      }
    }
  }
}
