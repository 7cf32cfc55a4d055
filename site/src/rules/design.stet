// A flower on the craft table: how it's cut, what it hides, and how far it has been folded.
import ./layout { Level, Place, Sides, most_sheets, most_sides }
import ./shapes { Shape }
import ./supplies { Dye, Message, Paper, Secret }

pub type SheetCount = Int where 1 <= it <= most_sheets

// Every other petal and then those between, which makes a tidy bud.
const tidy_order = [0, 2, 4, 6, 1, 3, 5, 7]

// The petals that are shut, from the bottom of the pile to the top.
pub type Folding {
  pub readonly sides: Sides,
  pub readonly sheets: SheetCount,
  pub readonly order: List<Place>,
}
  claim every place in @order { place.sheet < @sheets and 0 <= place.side < @sides }
  // No petal is folded twice.
  claim every later in 0..@order.size {
    every earlier in 0..later { @order[earlier] != @order[later] }
  }
  // A sheet is folded shut before the one round it is begun, since it lies on that one's creases.
  claim every turn, place in @order { place.sheet == @sheets - 1 - turn / @sides }

pub fn Folding.new(sides: Sides, sheets: SheetCount) -> Folding {
  Folding { sides, sheets, order: [] }
}

pub fn Folding.petal_count(self) -> Int { @sides * @sheets }

pub fn Folding.is_shut(self) -> Bool { @order.size >= @petal_count() }

// The sheet that's being folded, or the outermost once they're all shut.
pub fn Folding.sheet_in_hand(self) -> Level { max(@sheets - 1 - @order.size / @sides, 0) }

// Any open petal of the innermost unfinished sheet can be next.
pub fn Folding.can_fold(self, place: Place) -> Bool {
  place.sheet == @sheets - 1 - @order.size / @sides
    and 0 <= place.side < @sides
    and not @order.has(place)
}

pub fn Folding.fold(edit self, place: Place) -> ignorable Bool {
  claim result == (old self).can_fold(place)
  claim @order == if result { old @order + [place] } else { old @order }

  if not @can_fold(place) { return false }
  @order.push(place)
  true
}

// Opens the petals from the top of the pile down, until only `kept` are shut.
pub fn Folding.unfold_to(edit self, kept: Size) {
  claim @order == (old @order)[..min(kept, old @order.size)]

  if kept < @order.size { @order.truncate(kept) }
}

// Every petal, from the innermost sheet outward, and clockwise on each.
pub fn Folding.places(self) -> List<Place> {
  claim if @is_shut() {
    every place in result { @order.has(place) }
  }

  var places = List<Place>()
  for sheet in reverse 0..@sheets {
    proof counts_folds(self, sheet)
    for side in 0..@sides { places.push(Place { sheet, side }) }
  }

  places
}

pub fn Folding.fold_the_rest(edit self) {
  claim identical(self, Folding { ..old self, order: @order })
  claim @order[..old @order.size] == old @order
  claim every sheet in 0..@sheets { @has_folded_all(sheet) }

  for sheet in reverse 0..@sheets { @finish_sheet(sheet) }
}

fn Folding.finish_sheet(edit self, sheet: Level) {
  proved require sheet < @sheets
  proved require sheet == @sheets - 1 or @has_folded_all(sheet + 1)
  claim identical(self, Folding { ..old self, order: @order })
  claim @order[..old @order.size] == old @order
  claim @has_folded_all(sheet)

  proof if sheet < @sheets - 1 { counts_folds(self, sheet + 1) }
  for at, side in tidy_order {
    invariant every done in tidy_order[..at] {
      done >= @sides or @order.has(Place { sheet, side: done })
    }

    proof counts_folds(self, sheet)
    @fold(Place { sheet, side })
  }
}

spec fn Folding.has_folded_all(self, sheet: Level) -> Bool {
  every side in 0..@sides { @order.has(Place { sheet, side }) }
}

// The code tells that a sheet is shut by counting the folds, which comes to the same thing.
proof fn counts_folds(folding: Folding, sheet: Level) {
  require sheet < folding.sheets
  claim folding.has_folded_all(sheet)
    == (folding.order.size >= (folding.sheets - sheet) * folding.sides)

  (order, sides) = (folding.order, folding.sides)
  start = (folding.sheets - 1 - sheet) * sides
  if order.size >= start + sides {
    pigeonhole_in_range(order[start..start + sides], it => it.side, 0, sides)
  } else if folding.has_folded_all(sheet) {
    pigeonhole(range_list(0, sides), side => Place { sheet, side }, order[start..])
  }
}

// It has a shape for the most petals that a sheet can have, so none is lost when there are fewer.
pub data Sheet { dye: Dye, shapes: List<Shape> } where shapes.size == most_sides

pub fn Sheet.new(dye: Dye, shape: Shape) -> Sheet {
  Sheet { dye, shapes: List.filled(most_sides, shape) }
}

// In the same way, this keeps the sheets that aren't in use. `folding` says how many are.
pub data Design {
  sheets: List<Sheet>,
  folding: Folding,
  paper: Paper = :notepaper,
  secret: Secret = :sun,
  message: Message = "",
} where sheets.size == most_sheets

pub fn Design.new() -> Design {
  Design {
    sheets: [Sheet(:rose, :lotus), Sheet(:ivory, :lotus), Sheet(:gold, :lotus)],
    folding: Folding(6, 2),
  }
}

// Whether its secret is a written message. A blank one is drawn as a heart, and one that was put
// aside for a picture isn't in the flower.
pub fn Design.has_message(self) -> Bool { @secret == :message and not @message.is_blank() }

pub fn Design.shape_at(self, place: Place) -> Shape { @sheets[place.sheet].shapes[place.side] }

pub fn Design.cut_sheet(edit self, sheet: Level, shape: Shape) {
  @sheets[sheet] = Sheet(@sheets[sheet].dye, shape)
}

pub fn Design.cut_to_next_shape(edit self, place: Place) {
  next = (Int(@shape_at(place)) + 1) % Shape.all.size
  @sheets[place.sheet].shapes[place.side] = Shape.all[next]
}

// The shape of all of a sheet's petals, or none if they differ.
pub fn Design.common_shape(self, sheet: Level) -> Shape? {
  shapes = @sheets[sheet].shapes[..@folding.sides]
  if shapes.all(it => it == shapes[0]) { shapes[0] } else { none }
}

// A flower with other petals has to be folded afresh.
pub fn Design.resize(edit self, sides: Sides, sheets: SheetCount) {
  if sides != @folding.sides or sheets != @folding.sheets { @folding = Folding(sides, sheets) }
}

pub fn Design.folded_shut(take self) -> Design {
  @folding.fold_the_rest()
  self
}

pub fn Design.unfolded(take self) -> Design {
  @folding.unfold_to(0)
  self
}
