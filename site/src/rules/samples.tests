// Folded flowers for the tests, and a plain way to tell what's on a petal.
import random
import ./design { Design, SheetCount }
import ./layout { Place, Sides }
import ./plane { Point }
import ./shapes { Shape }
import ./supplies { Paper }

// One sheet, with as many petals as `order` has.
pub fn plain_flower(shape: Shape, order: [Int]) -> Design {
  var design = Design()
  design.resize(order.size, 1)
  design.cut_sheet(0, shape)
  for side in order { design.folding.fold(Place { sheet: 0, side }) }
  design
}

// Each petal has a shape of its own, and they're folded in any order.
pub fn jumbled_flower(sides: Sides, sheets: SheetCount, seed: u16) -> Design {
  var design = Design(), rng = random.new(seed)
  design.resize(sides, sheets)
  design.paper = Paper.all[rng.below(Paper.all.size)]
  var places = design.folding.places()
  rng.shuffle(edit places)
  for place in places.sorted_by(it => -it.sheet) {
    design.sheets[place.sheet].shapes[place.side] = Shape.all[rng.below(Shape.all.size)]
    design.folding.fold(place)
  }

  design
}

pub fn is_inside(at: Point, outline: [Point]) -> Bool {
  var crossings = 0
  for i, a in outline {
    b = outline[(i + 1) % outline.size]
    if (a.y > at.y) != (b.y > at.y) and at.x < a.x + (at.y - a.y) * (b.x - a.x) / (b.y - a.y) {
      crossings += 1
    }
  }

  crossings % 2 == 1
}
