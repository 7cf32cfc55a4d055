// The folding that's shown on the table, which catches up with the design a petal at a time. Only
// the top of the pile ever moves, so here too no petal passes through another.
import ./camera { Camera }
import ./design { Design }
import ./layout { Place }
import ./painting
import ./petal
import ./pose { Pose, radians }

// `top_shut` is how far the last petal of `pile` has closed, from 0 to 1.
pub type Hands { pile: List<Place> = [], top_shut: F64 = 1.0 }

// These petals are shut already, and the rest are open.
pub fn Hands.new(order: [Place] = []) -> Hands { Hands { pile: order } }

pub fn Hands.has_caught_up(self, order: [Place]) -> Bool { @pile == order and @top_shut == 1.0 }

pub fn Hands.follow(edit self, order: [Place], seconds: F64) {
  agreed = shared_start(@pile, order)
  backlog = @pile.size + order.size - 2 * agreed

  // The more there is to do, the faster the hands work.
  progress = seconds * (2.6 + 1.5 * F64(backlog))
  if agreed < @pile.size {
    @top_shut -= progress
    if @top_shut <= 0.0 {
      _ = @pile.pop()
      @top_shut = 1.0
    }
  } else if @top_shut < 1.0 {
    @top_shut = min(@top_shut + progress, 1.0)
  } else if backlog > 0 {
    @pile.push(order[agreed])
    @top_shut = min(progress, 1.0)
  }
}

fn shared_start(a: [Place], b: [Place]) -> Int {
  var count = 0
  while count < min(a.size, b.size) and a[count] == b[count] { count += 1 }
  count
}

// The petals from the bottom of the pile up, and then those that are open.
pub fn Hands.poses(self, design: Design) -> List<Pose> {
  claim if design.folding.is_shut() and @has_caught_up(design.folding.order) {
    every it in result { it.lift == 0.0 }
  }

  open = design.folding.places().filter(place => not @pile.has(place))
  (@pile + open).map(place => {
    shut = if place == @pile.last() { @top_shut } else if @pile.has(place) { 1.0 } else { 0.0 }
    eased = shut * shut * (3.0 - 2.0 * shut)
    lift = radians(petal.resting_lift(place.sheet, 0)) * (1.0 - eased)
    Pose { place, shape: design.shape_at(place), lift }
  })
}

// Nobody can see into a flower on the table once the hands have folded all of its petals.
pub proof fn keeps_its_secret_on_the_table(hands: Hands, design: Design, camera: Camera) {
  require design.folding.is_shut() and hands.has_caught_up(design.folding.order)

  claim not painting.back_to_front(
    camera,
    design.folding.sides,
    design.folding.sheets,
    hands.poses(design),
  ).has(:secret)
}
