// The steps of a generated history, and ways to draw them at random.
import random
import /src/scenes/helpers/records { correct }
import /src/wiring

pub type Few = Int where 0 <= it <= 2

// This picks an item of a list, going round if it has to.
pub type Nth = Int where 0 <= it <= 11
pub type Choices = List<(Nth, Nth)> where it.size <= 2
type Nths = List<Nth> where it.size <= 2

// What a swap says about plugs and names. A rename is from one of the pinouts' names to another.
pub data Adapted { split_cables: Nths = [], connectors: Choices = [], signals: Choices = [] }

// A choice is from an installed pin of the board, and any wire in the register may be retired.
pub data SwapStep {
  board: Few,
  revision: Nth,
  choices: Choices = [],
  retired: Nths = [],
  adapted: Adapted? = none,  // Without this, it only goes to a revision with the usual names.
}

// What a correction sends, as JSON, and the voltage that it means.
pub table SentVolts | text: Str | volts: wiring.Volts? {
  cleared           | "null"    | none
  low               | "3.3"     | 3.3
  high              | "5"       | 5
}

// A wire joins two of the installed pins, and `rewire` joins the pins of a deleted wire again.
// A correction that names no revision is of the installed one.
pub type Step =
  | wire(cable: Few, a: Nth, b: Nth)
  | delete(wire: Nth)
  | rewire(cable: Few, deleted: Nth, is_reversed: Bool)
  | replace_cable(cable: Few)
  | swap(SwapStep)
  | correct(board: Few, revision: Nth?, pin: Nth, direction: wiring.Direction?, volts: SentVolts?)

pub type Steps = List<Step> where it.size <= 10

pub fn swap_to(
  board: Few,
  revision: Nth,
  choices: Choices = [],
  retired: Nths = [],
  adapted: Adapted? = none,
) -> Step {
  :swap(SwapStep { board, revision, choices, retired, adapted })
}

// ## Random steps

fn random_few(edit rng: random.Rng) -> Few { Few.of(rng.below(3)) else panic("it's below 3") }
fn random_nth(edit rng: random.Rng) -> Nth { Nth.of(rng.below(12)) else panic("it's below 12") }

pub fn random_step(edit rng: random.Rng) -> Step {
  few = random_few(edit rng)
  (a, b) = (random_nth(edit rng), random_nth(edit rng))
  match rng.below(20) {
    0..=1 => :delete(a)
    2..=8 => :wire(few, a, b)
    9..=11 => swap_to(few, a)
    12..=13 => swap_to(few, a, retired: [b])
    14..=17 => swap_to(few, a, [(b, random_nth(edit rng))])
    else => swap_to(few, a, [(b, random_nth(edit rng)), (random_nth(edit rng), a)], [b])
  }
}

// Those steps seldom leave several deleted wires waiting, so these delete more and swap less.
pub fn random_step_near_deletions(edit rng: random.Rng) -> Step {
  few = random_few(edit rng)
  (a, b) = (random_nth(edit rng), random_nth(edit rng))
  match rng.below(12) {
    0..=1 => :delete(a)
    2..=3 => :rewire(few, a, rng.below(2) == 0)
    4 => :replace_cable(few)
    5..=9 => :wire(few, a, b)
    else => swap_to(few, a)
  }
}

fn random_adapted(edit rng: random.Rng) -> Adapted {
  var adapted = Adapted {}
  if rng.below(3) == 0 { adapted.split_cables = [random_nth(edit rng)] }
  if rng.below(4) == 0 {
    adapted.signals = [(random_nth(edit rng), random_nth(edit rng))]
  }

  match rng.below(5) {
    0 => adapted.connectors = [(random_nth(edit rng), random_nth(edit rng))]
    1 => adapted.connectors = [(1, 0), (0, 1)]
    else => {}
  }

  adapted
}

// These put every new wire in one cable, so that its plugs have several ends.
pub fn random_step_near_plugs(edit rng: random.Rng) -> Step {
  match random_step(edit rng) {
    :wire(_, a, b) => :wire(0, a, b)
    :swap(swap) => {
      adapted = random_adapted(edit rng)
      if rng.below(4) == 0 { return :swap(SwapStep { ..swap, adapted }) }
      swap_to(swap.board, swap.revision, adapted: adapted)
    }
    other => other
  }
}

pub fn random_correction(edit rng: random.Rng) -> Step {
  board = random_few(edit rng)
  revision: Nth? = if rng.below(4) == 0 { random_nth(edit rng) } else { none }

  // A number past the end leaves that field out.
  (direction, volts) = (wiring.Direction.all.get(rng.below(6)), SentVolts.all.get(rng.below(5)))
  :correct(board, revision, random_nth(edit rng), direction, volts)
}
