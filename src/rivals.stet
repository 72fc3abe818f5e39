// How a rival chooses his move. He's handed his own view, and never the round.
import random { Rng }
import ./reckoning { LeanRates, Odds }
import ./stable { Gesture, Mind, Rival }
import ./view { Total, View }

// A bid, with what went with it. Only the amount and the gesture are seen at the time.
pub data Raise { amount: Total, starts_lean: Bool, gesture: Gesture?, believes: Bool }

pub type Move = raise(Raise) | challenge | call(Total)

// He calls any total that's at least this likely.
const chance_worth_calling = 0.75

// He believes any bid that's at least this likely.
const chance_worth_believing = 0.5

// He feels like leaning this often. Whether he does is up to his habit.
const chance_of_a_whim = 0.5

// A false bid only loses if it's challenged, which is about this likely.
const chance_of_being_caught = 0.85

// For each bid he draws one of these, and goes as high as he can while staying that sure. The
// variety keeps his bids from spelling out his lunch, and the lowest makes for a bluff. Bolder
// numbers end a round before the seal has said much, and then it hardly pays to watch him.
const opening_nerves = [0.999, 0.99, 0.97, 0.9]
const raising_nerves = [0.99, 0.97, 0.93, 0.85, 0.7, 0.45]

// The habits, as a player would write them down.
spec fn keeps_habits(rival: Rival, seen: View, raise: Raise) -> Bool {
  is_modest = if seen.bids.last() is some(last) {
    raise.amount == last.amount + 1
  } else {
    raise.amount <= 12
  }

  leans_in_character = match rival {
    :genzo => raise.starts_lean == (is_modest and seen.lean is none)
    :kumo | :botan => not (raise.starts_lean and raise.believes)
    :tetsu => true
  }

  leans_in_character
    and (raise.gesture == :hiccup) == (rival == :kumo and raise.believes)
    and (raise.gesture == :belly_pat) == (rival == :botan and seen.bowls >= 4)
    and (raise.gesture == :hum)
      == (rival == :tetsu and (raise.starts_lean or seen.lean is not none))
}

pub fn choose(rival: Rival, seen: View, rates: LeanRates, edit whims: Rng) -> Move uses nothing {
  // His move is always allowed.
  claim if seen.bids.is_empty() { result is :raise(_) }
  claim if result is :raise(raise) and seen.bids.last() is some(last) { raise.amount > last.amount }
  claim if result is :raise(raise) and raise.starts_lean { seen.lean is none }
  claim if result is :raise(raise) { keeps_habits(rival, seen, raise) }

  // After a bid, he calls just when his odds give a total three chances in four, and names it.
  claim if result is :call(total) { Odds(seen, rates).chance_of_exactly(total) >= 0.75 }
  claim if not seen.bids.is_empty() and result is not :call(_) {
    every total in 5..26 { not (Odds(seen, rates).chance_of_exactly(total) >= 0.75) }
  }

  // He believes a bid just when his own odds give it a half or better.
  claim if result is :raise(raise) {
    raise.believes == (Odds(seen, rates).chance_of_at_least(raise.amount) >= 0.5)
  }

  // A bid of 25 is settled at once, like a challenge, so he never picks it as the likelier loss.
  claim if result is :raise(raise) and raise.amount == 25 and seen.bids.last() is some(last) {
    not (Odds(seen, rates).chance_of_at_least(last.amount)
      < 1.0 - Odds(seen, rates).chance_of_at_least(25))
  }

  odds = Odds(seen, rates)
  if not seen.bids.is_empty() and total_to_call(odds) is some(total) { return :call(total) }

  lowest = seen.lowest_bid() else return :challenge
  lowest_risk = chance_of_being_caught * chance_of_being_false(odds, lowest)
  if is_challenge_safer(seen, odds, lowest_risk) { return :challenge }

  nerves = if seen.bids.is_empty() { opening_nerves[..] } else { raising_nerves[..] }
  amount = highest_bid(odds, lowest, nerves[whims.below(nerves.size)])

  // Nobody can raise the top bid, so a false one is sure to be caught.
  if amount == view.max_total
      and is_challenge_safer(seen, odds, chance_of_being_false(odds, amount)) {
    return :challenge
  }

  believes = odds.chance_of_at_least(amount) >= chance_worth_believing
  :raise(raise_by_habit(rival, seen, amount, believes, has_whim: whims.chance(chance_of_a_whim)))
}

fn total_to_call(odds: Odds) -> Total? {
  claim match result {
    some(total) => odds.chance_of_exactly(total) >= 0.75
    none => every total in 5..26 { not (odds.chance_of_exactly(total) >= 0.75) }
  }

  for total in view.min_total..=view.max_total {
    if odds.chance_of_exactly(total) >= chance_worth_calling { return total }
  }

  none
}

// True if there's a bid to challenge, and that's safer than a raise with this chance of losing.
fn is_challenge_safer(seen: View, odds: Odds, raise_risk: F64) -> Bool {
  seen.bids.last() is some(last) and odds.chance_of_at_least(last.amount) < raise_risk
}

fn chance_of_being_false(odds: Odds, bid: Total) -> F64 { 1.0 - odds.chance_of_at_least(bid) }

fn highest_bid(odds: Odds, lowest: Total, nerve: F64) -> Total {
  claim result >= lowest

  var amount: Total = lowest
  while amount < view.max_total and odds.chance_of_at_least(amount + 1) >= nerve { amount += 1 }
  amount
}

fn raise_by_habit(
  rival: Rival,
  seen: View,
  amount: Total,
  believes: Bool,
  has_whim: Bool,
) -> Raise {
  mind = Mind {
    bowls: seen.bowls,
    is_modest: stable.is_modest(seen, amount),
    believes,
    is_leaning: seen.lean is not none,
    has_whim,
  }

  Raise { amount, starts_lean: rival.starts_lean(mind), gesture: rival.gesture(mind), believes }
}
