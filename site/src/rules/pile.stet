// Which petals of a folded flower lie over which.
import ./design { Design }
import ./layout { Place, Sides }
import ./plane
import ./shapes { Shape }

pub data Fold { place: Place, shape: Shape }

// Petals go by their position in `folds`, where 0 was folded first and is at the bottom.
// `covers[lower]` lists the petals that lie over petal `lower`.
pub type Pile {
  pub readonly sides: Sides,
  pub readonly folds: List<Fold>,
  pub readonly covers: List<List<Int>>,
}
  claim @covers.size == @folds.size
  claim every lower, uppers in @covers {
    every upper in uppers { lower < upper < @folds.size }
  }
  // A petal is covered by just those that were folded after it, and overlap it.
  claim every upper in 0..@folds.size {
    every lower in 0..upper {
      @covers[lower].has(upper) == overlap(@sides, @folds[lower], @folds[upper])
    }
  }
  // The inner sheets are at the bottom, and each is under all of every sheet that's round it.
  claim every inner, fold in @folds {
    every outer, other in @folds {
      if other.place.sheet < fold.place.sheet { @covers[inner].has(outer) }
    }
  }

pub fn Pile.new(design: Design) -> Pile {
  claim result.folds.map(it => it.place) == design.folding.order
  claim result.sides == design.folding.sides
  claim every fold in result.folds { fold.shape == design.shape_at(fold.place) }

  sides = design.folding.sides
  folds = design.folding.order.map(place => Fold { place, shape: design.shape_at(place) })
  Pile { sides, folds, covers: List.filled_by(folds.size, lower => covers_of(sides, folds, lower)) }
}

fn covers_of(sides: Sides, folds: [Fold], lower: Int) -> List<Int> {
  claim every upper in result { lower < upper < folds.size }
  claim every upper in lower + 1..folds.size {
    result.has(upper) == overlap(sides, folds[lower], folds[upper])
  }

  var uppers = List<Int>()
  for upper in lower + 1..folds.size {
    if overlap(sides, folds[lower], folds[upper]) { uppers.push(upper) }
  }

  uppers
}

// A sheet wraps all of the bud that's inside it, since that has to open out across its creases.
fn overlap(sides: Sides, a: Fold, b: Fold) -> Bool {
  a.place.sheet != b.place.sheet
    or plane.overlap(
      layout.crease(sides, a.place).shut_outline(a.shape),
      layout.crease(sides, b.place).shut_outline(b.shape),
    )
}
