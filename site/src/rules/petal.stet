// How one petal's crease swells, and how fast it swings the petal open.

// Angles are in thousandths of a degree.
pub const degree = 1000

// How far a petal has swung. It's shut at 0, upright at 90 degrees and flat on the water at 180.
pub type Lift = Int where 0 <= it <= 180 * degree

// A petal has come free once it leans out this far, where it's clear of those that it covered.
pub const free_lift = 120 * degree

// Swelling, strain and sogginess are each measured from 0 to this.
pub const full = 100_000

pub type Amount = Int where 0 <= it <= full

// Time passes in steps of up to this many milliseconds.
pub const longest_step = 50

pub type TimeStep = Int where 1 <= it <= longest_step

// A flick swings a petal this many degrees a second, which frees it in 375 milliseconds.
const flick_speed = 320

pub data Petal {
  lift: Lift = 0,
  swelling: Amount = 0,
  // This builds up while the petal is held down, and makes it spring when it's let go.
  strain: Amount = 0,
  // How many petals came free before it did.
  turn: Int? = none,
  // Milliseconds since it flopped down.
  rested: Int = 0,
  was_flicked: Bool = false,
}

// How far a petal can rise while one that's lifted this far lies over it.
pub fn room_under(upper: Lift) -> Lift {
  if upper < free_lift { upper / 14 } else { upper }
}

// Inner sheets stay cupped, until they get soggy and lie as flat as the outer one.
pub fn resting_lift(sheet: Int, sogginess: Amount) -> Lift {
  require 0 <= sheet <= 2
  claim result > free_lift

  crisp = (170 - 18 * sheet) * degree
  limp = (180 - 2 * sheet) * degree
  crisp + (limp - crisp) * sogginess / full
}

pub fn Petal.is_mid_flick(self) -> Bool { @was_flicked and @lift < free_lift }

// Time neither flicks a petal nor undoes a flick. Until it's free, a flicked petal swings fast
// enough to get there from shut in 400 milliseconds.
pub spec fn Petal.keeps_its_flick(self, before: Petal, ms: Int) -> Bool {
  @was_flicked == before.was_flicked
    and (if @was_flicked {
      @lift >= min(before.lift + 120 * degree * ms / 400, 120 * degree)
    })
}

// That adds up, however time is cut into steps.
pub proof fn a_flick_frees_its_petal(
  first: Petal,
  then: Petal,
  now: Petal,
  so_far: Size,
  step: TimeStep,
) {
  require then.keeps_its_flick(first, so_far) and now.keeps_its_flick(then, step)
  claim now.keeps_its_flick(first, so_far + step)
  claim if first.was_flicked and so_far + step >= 400 { now.lift >= 120 * degree }
}

// A crease takes two seconds to swell in notepaper.
pub fn Petal.swelling_after(self, step: TimeStep, pace: Int) -> Amount {
  require pace > 0

  min(@swelling + step * (pace / 2 + 1), full)
}

// How far the petal would swing in one step, if nothing were in its way. It starts slowly, and its
// own weight helps once it's past upright. Soggy paper only slumps. A flick carries it until it's
// free, and from there it falls as any other does.
pub fn Petal.swing(self, step: TimeStep, sogginess: Amount) -> Int {
  claim result >= 0
  claim (result > 0) == (@swelling > 0)

  if @swelling == 0 { return 0 }
  if @is_mid_flick() { return step * flick_speed }
  push = 22 * @swelling / full + 50 * @strain / full + @lift / 800
  weight = max(@lift - 90 * degree, 0) / 350
  degrees_a_second = (push + weight) * (2 * full - sogginess) / (2 * full)
  step * max(degrees_a_second, 1)
}
