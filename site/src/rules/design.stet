// A flower on the craft table: how it's cut, what it hides, and how far it has been folded.
import ./layout { Level, Place, Sides, most_sheets, most_sides }
import ./shapes { Shape }
import ./supplies { Dye, Message, Paper, Secret }

pub type SheetCount = Int where 1 <= it <= most_sheets

// The petals that are shut, from the bottom of the pile to the top.
pub type Folding {
  pub readonly sides: Sides,
  pub readonly sheets: SheetCount,
  pub readonly order: List<Place>,
}
  claim every place in @order { place.sheet < @sheets and 0 <= place.side < @sides }
  // No petal is folded twice.
  claim every later in 0..@order.size {
    every earlier in 0..later { @order[earlier] != @order[later] }
  }
  // A sheet is folded shut before the one round it is begun, since it lies on that one's creases.
  claim every turn, place in @order { place.sheet == @sheets - 1 - turn / @sides }

pub fn Folding.new(sides: Sides, sheets: SheetCount) -> Folding {
  Folding { sides, sheets, order: [] }
}

pub fn Folding.petal_count(self) -> Int { @sides * @sheets }

pub fn Folding.is_shut(self) -> Bool { @order.size >= @petal_count() }

// The sheet that's being folded, or the outermost once they're all shut.
pub fn Folding.sheet_in_hand(self) -> Level { max(@sheets - 1 - @order.size / @sides, 0) }

// Any open petal of the innermost unfinished sheet can be next.
pub fn Folding.can_fold(self, place: Place) -> Bool {
  place.sheet == @sheets - 1 - @order.size / @sides
    and 0 <= place.side < @sides
    and not @order.has(place)
}

pub fn Folding.fold(edit self, place: Place) -> ignorable Bool {
  claim result == (old self).can_fold(place)
  claim @order == if result { old @order + [place] } else { old @order }

  if not @can_fold(place) { return false }
  @order.push(place)
  true
}

// Opens the petals from the top of the pile down, until only `kept` are shut.
pub fn Folding.unfold_to(edit self, kept: Size) {
  claim @order == (old @order)[..min(kept, old @order.size)]

  if kept < @order.size { @order.truncate(kept) }
}

// Every petal, from the innermost sheet outward, and clockwise on each.
pub fn Folding.places(self) -> List<Place> {
  var places = List<Place>()
  for sheet in reverse 0..@sheets {
    for side in 0..@sides { places.push(Place { sheet, side }) }
  }

  places
}

// Folds every other petal and then those between, which makes a tidy bud.
pub fn Folding.fold_the_rest(edit self) {
  for place in @places().sorted_by(it => (-it.sheet, it.side % 2)) { @fold(place) }
}

// It has a shape for the most petals that a sheet can have, so none is lost when there are fewer.
pub data Sheet { dye: Dye, shapes: List<Shape> } where shapes.size == most_sides

pub fn Sheet.new(dye: Dye, shape: Shape) -> Sheet {
  Sheet { dye, shapes: List.filled(most_sides, shape) }
}

// In the same way, this keeps the sheets that aren't in use. `folding` says how many are.
pub data Design {
  sheets: List<Sheet>,
  folding: Folding,
  paper: Paper = :notepaper,
  secret: Secret = :sun,
  message: Message = "",
} where sheets.size == most_sheets

pub fn Design.new() -> Design {
  Design {
    sheets: [Sheet(:rose, :lotus), Sheet(:ivory, :lotus), Sheet(:gold, :lotus)],
    folding: Folding(6, 2),
  }
}

pub fn Design.shape_at(self, place: Place) -> Shape { @sheets[place.sheet].shapes[place.side] }

pub fn Design.cut_sheet(edit self, sheet: Level, shape: Shape) {
  @sheets[sheet] = Sheet(@sheets[sheet].dye, shape)
}

pub fn Design.cut_to_next_shape(edit self, place: Place) {
  next = (Int(@shape_at(place)) + 1) % Shape.all.size
  @sheets[place.sheet].shapes[place.side] = Shape.all[next]
}

// The shape of all of a sheet's petals, or none if they differ.
pub fn Design.common_shape(self, sheet: Level) -> Shape? {
  shapes = @sheets[sheet].shapes[..@folding.sides]
  if shapes.all(it => it == shapes[0]) { shapes[0] } else { none }
}

// A flower with other petals has to be folded afresh.
pub fn Design.resize(edit self, sides: Sides, sheets: SheetCount) {
  if sides != @folding.sides or sheets != @folding.sheets { @folding = Folding(sides, sheets) }
}

pub fn Design.folded_shut(take self) -> Design {
  @folding.fold_the_rest()
  self
}
