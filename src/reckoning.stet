// Works out from one wrestler's view how much may have been eaten.
import ./floe { Seat, ring_size }
import ./round
import ./view { Bowls, Lean, Total, View, max_bowls, max_total, min_bowls }

pub type Lunch = [Bowls; ring_size]
pub type Leans = [Lean; ring_size]

// For each seat, the chance that he starts to lean with a bid. It's never 0 or 1, because no
// guess at the leans may be ruled out unless the seal rules it out.
pub type LeanRates = [F64; ring_size]

// A total that would make someone else's bid false counts for this much of one that wouldn't.
const bluff_weight = 0.6

// Returns every lunch that would have moved the seal as it moved, had these been the leans. A
// rival runs this for every possible set of leans, so for speed it doesn't filter `every_lunch`.
// The loops make just the lunches with the viewer's own bowls, and store only those that fit.
pub fn lunches_that_fit(seen: View, leans: Leans) -> List<Lunch> {
  var least: Lunch = [min_bowls; ring_size], most: Lunch = [max_bowls; ring_size]
  least[seen.seat] = seen.bowls
  most[seen.seat] = seen.bowls

  var fitting = List<Lunch>()
  for a in least[0]..=most[0] {
    for b in least[1]..=most[1] {
      for c in least[2]..=most[2] {
        for d in least[3]..=most[3] {
          for e in least[4]..=most[4] {
            if moves_the_seal_as_seen(seen, [a, b, c, d, e], leans) {
              fitting.push([a, b, c, d, e])
            }
          }
        }
      }
    }
  }

  fitting
}

fn moves_the_seal_as_seen(seen: View, lunch: Lunch, leans: Leans) -> Bool {
  for turn, bid in seen.bids {
    if slide_with(turn, lunch, leans) != bid.slide { return false }
  }

  true
}

inline fn slide_with(turn: Size, lunch: Lunch, leans: Leans) -> Int {
  claim result == round.true_slide(lunch, leans, turn)

  floe.slide_after(turn, round.loads_at(turn, lunch, leans))
}

// Returns every guess at who began to lean when, before the seal is consulted.
fn possible_leans(seen: View) -> List<Leans> {
  var own: Leans = [none; ring_size]
  own[seen.seat] = seen.lean

  var possible: List<Leans> = [own]
  for turn in 0..seen.bids.size {
    seat = floe.speaker(turn)
    if seat == seen.seat { continue }

    var starting_now = possible.filter(leans => leans[seat] is none)
    for edit leans in starting_now { leans[seat] = turn }
    possible.append(starting_now)
  }

  possible
}

// Returns the chance of one such guess, before the seal is consulted.
fn chance_of_leans(seen: View, leans: Leans, rates: LeanRates) -> F64 {
  var chance = 1.0
  for turn in 0..seen.bids.size {
    seat = floe.speaker(turn)
    if seat == seen.seat { continue }

    if leans[seat] == turn {
      chance *= rates[seat]
    } else if not view.is_leaning(leans[seat], turn) {
      chance *= 1.0 - rates[seat]
    }
  }

  chance
}

// Returns every set of leans that could have moved the seal as it moved.
pub fn leans_that_fit(seen: View) -> List<Leans> {
  possible_leans(seen).filter(leans => not lunches_that_fit(seen, leans).is_empty())
}

// True if the viewer would have seen just this, had these been the lunch and the leans.
pub spec fn explains(seen: View, lunch: Lunch, leans: Leans) -> Bool {
  lunch[seen.seat] == seen.bowls
    and leans[seen.seat] == seen.lean
    and every seat in 0..5 {
      if leans[seat] is some(since) { since < seen.bids.size and since % 5 == seat }
    }
    and every turn, bid in seen.bids { bid.slide == round.true_slide(lunch, leans, turn) }
}

// Returns each lunch that fits these leans, if the other rivals may have leaned too.
pub fn lunches_that_may_fit(seen: View, supposed: Leans) -> List<Lunch> {
  every_lunch()
    .filter(lunch => leans_behind(seen, lunch) is some(leans) and includes(leans, supposed))
}

// Whatever was really eaten is among them, so long as each supposed lean is real.
pub proof fn truth_may_fit(seen: View, lunch: Lunch, leans: Leans, supposed: Leans) {
  require explains(seen, lunch, leans)
  require every seat in 0..5 { supposed[seat] is none or supposed[seat] == leans[seat] }

  claim lunches_that_may_fit(seen, supposed).has(lunch)

  // This is where the real lunch comes in the count.
  spec number = lunch[0]
    - 1
    + 5 * (lunch[1] - 1)
    + 25 * (lunch[2] - 1)
    + 125 * (lunch[3] - 1)
    + 625 * (lunch[4] - 1)
  prove every_lunch()[number] == lunch
}

const lunch_count = 5 * 5 * 5 * 5 * 5  // Each of five seats has one of five helpings.

// Counts in base five, with a digit for each seat. Unlike the loops of `lunches_that_fit`, this
// gives each lunch a known position, which is how `truth_may_fit` shows that none is missed.
fn every_lunch() -> List<Lunch> {
  List.filled_by(lunch_count, number => numbered_lunch(number))
}

fn numbered_lunch(number: Size) -> Lunch {
  [
    number % 5 + 1,
    number / 5 % 5 + 1,
    number / 25 % 5 + 1,
    number / 125 % 5 + 1,
    number / 625 % 5 + 1,
  ]
}

// Returns the leans that would explain what was seen, had this been the lunch. A bidder is never on
// the keel for his own tip, so that tip settles whether he began to lean.
fn leans_behind(seen: View, lunch: Lunch) -> Leans? {
  claim every real: Leans {
    if explains(seen, lunch, real) { result == real }
  }

  if lunch[seen.seat] != seen.bowls { return none }
  var leans: Leans = [none; ring_size]
  for turn, bid in seen.bids {
    invariant every real: Leans {
      if explains(seen, lunch, real) {
        every seat in 0..5 {
          leans[seat] == if real[seat] is some(since) and since < turn { real[seat] } else { none }
        }
      }
    }

    if slide_with(turn, lunch, leans) == bid.slide { continue }
    bidder = floe.speaker(turn)
    if leans[bidder] is not none { return none }
    leans[bidder] = turn
    if slide_with(turn, lunch, leans) != bid.slide { return none }
  }

  if leans[seen.seat] == seen.lean { leans } else { none }
}

fn includes(leans: Leans, supposed: Leans) -> Bool {
  for seat, lean in supposed {
    if lean is not none and leans[seat] != lean { return false }
  }

  true
}

// How likely each total is, in proportion to the others.
pub type Odds { weights: [F64; max_total + 1] }

// Weighs every lunch and every set of leans that the seal allows, and gives the bids some credit.
pub fn Odds.new(seen: View, rates: LeanRates) -> Odds {
  var weights = [0.0; max_total + 1]
  for leans in possible_leans(seen) {
    chance = chance_of_leans(seen, leans, rates)
    for lunch in lunches_that_fit(seen, leans) { weights[lunch.sum()] += chance }
  }

  for turn, bid in seen.bids {
    if floe.speaker(turn) == seen.seat { continue }
    for total in 0..bid.amount { weights[total] *= bluff_weight }
  }

  Odds { weights }
}

pub fn Odds.chance_of_at_least(self, amount: Total) -> F64 { @chance(@weights[amount..].sum()) }
pub fn Odds.chance_of_exactly(self, total: Total) -> F64 { @chance(@weights[total]) }

// The chance is rounded to twelve places, so that the error in the sums can't take one that's
// exactly on a mark, such as a half, to just below it.
fn Odds.chance(self, weight: F64) -> F64 { (weight / @weights.sum() * 1e12).round() / 1e12 }
