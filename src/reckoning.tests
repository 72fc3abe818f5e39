import ./round { Round }

const even_rates: LeanRates = [0.5; 5]

// Bids upward from 5, and leans on the turns that ask for it, where the speaker still may.
fn played(lunch: Lunch, wants_to_lean: [Bool]) -> Round {
  var play = Round(lunch)
  for turn, wants in wants_to_lean.first_items(21) {
    play.bid(5 + turn, wants and play.view(play.speaker()).lean is none)
  }

  play
}

test "before any tip, every lunch with my own bowls fits" {
  fitting = lunches_that_fit(played([1, 5, 4, 3, 2], []).view(2), [none; 5])
  expect Set.of(fitting).size == 625 and fitting.all(lunch => lunch[2] == 4)
}

test "four honest tips and my own lunch give everyone away" (lunch: Lunch, seat: Seat) {
  seen = played(lunch, [false; 4]).view(seat)
  expect lunches_that_fit(seen, [none; 5]) == [lunch]
}

test "the truth is never ruled out" (lunch: Lunch, first: Bool, rest: List<Bool>, seat: Seat) {
  play = played(lunch, [first] + rest)
  seen = play.view(seat)
  leans = play.challenge().leans
  expect stories(seen, even_rates).count(story => story.leans == leans) == 1
  expect lunches_that_fit(seen, leans).has(lunch)
  expect Odds(seen, even_rates).weights[lunch.sum()] > 0.0
}

test "the stories' chances add up to one" (wants: List<Bool>, seat: Seat) {
  told = stories(played([3; 5], wants).view(seat), [0.1, 0.3, 0.5, 0.7, 0.9])
  expect (told.sum(story => story.chance) - 1.0).abs() < 1e-9
}

test "the opener's odds are those of four dice" {
  odds = Odds(played([2; 5], []).view(0), even_rates)
  expect odds.chance_of_at_least(6) == 1.0
  expect odds.chance_of_at_least(22) == 1.0 / 625.0
  expect odds.chance_of_at_least(23) == 0.0
}

fn expected_total(seen: View, rates: LeanRates) -> F64 {
  odds = Odds(seen, rates)
  var expected = 5.0
  for amount in 6..=25 { expected += odds.chance_of_at_least(amount) }
  expected
}

test "a lean makes the next speaker expect more, and less so from a known leaner" {
  honest = played([3; 5], [false]).view(1)
  faked = played([3; 5], [true]).view(1)
  fooled = expected_total(faked, [0.1; 5])
  expect fooled > expected_total(honest, [0.1; 5]) + 0.25
  expect fooled > expected_total(faked, [0.9; 5]) + 0.25
}

// A slow model of the odds, which shares no code with them. It tries every lunch with every way
// that the others could have leaned, and returns a weight for each total.
fn model_weights(seen: View, rates: LeanRates) -> [F64; 26] {
  var weights = [0.0; 26]
  for (leans, chance) in model_leans(seen, rates, 0) {
    for code in 0..3125 {
      lunch = [
        code % 5 + 1,
        code / 5 % 5 + 1,
        code / 25 % 5 + 1,
        code / 125 % 5 + 1,
        code / 625 + 1,
      ]
      if lunch[seen.seat] == seen.bowls {
        weights[lunch.sum()] += chance * model_credit(seen, lunch, leans)
      }
    }
  }

  weights
}

// Returns each way that the seats from this one on could have leaned, with its chance.
fn model_leans(seen: View, rates: LeanRates, seat: Size) -> List<(List<Lean>, F64)> {
  if seat == 5 { return [([], 1.0)] }

  var ways: List<(Lean, F64)> = [], still_upright = 1.0
  if seat == seen.seat {
    ways.push((seen.lean, 1.0))
  } else {
    for turn in seat..seen.bids.size by 5 {
      ways.push((turn, still_upright * rates[seat]))
      still_upright *= 1.0 - rates[seat]
    }

    ways.push((none, still_upright))
  }

  var all_ways = List<(List<Lean>, F64)>()
  for (rest, rest_chance) in model_leans(seen, rates, seat + 1) {
    for (lean, chance) in ways { all_ways.push(([lean] + rest, chance * rest_chance)) }
  }

  all_ways
}

// It's 0 if the seal rules this out, and otherwise 0.6 for each false bid that someone else made.
fn model_credit(seen: View, lunch: [Int; 5], leans: [Lean]) -> F64 {
  var credit = 1.0
  for turn, bid in seen.bids {
    var slide = 0
    for step, side in [-1, 1, 1, 0, -1] {
      seat = (turn + step) % 5
      slide += side
        * (lunch[seat] + if leans[seat] is some(since) and since <= turn { 1 } else { 0 })
    }

    if slide != bid.slide { return 0.0 }
    if turn % 5 != seen.seat and lunch.sum() < bid.amount { credit *= 0.6 }
  }

  credit
}

// Seven bids are enough for two wrestlers to have had a second chance to lean.
type BidCount = Int where 0 <= it <= 7

test "the odds are those of a slow model" (
  lunch: Lunch,
  wants_to_lean: [Bool; 7],
  bid_count: BidCount,
  seat: Seat,
) {
  set_time_limit(120s)
  var play = Round(lunch)
  for turn in 0..bid_count {
    play.bid(9 + 2 * turn, wants_to_lean[turn] and play.view(play.speaker()).lean is none)
  }

  rates = [0.1, 0.3, 0.5, 0.7, 0.9]
  odds = Odds(play.view(seat), rates)
  weights = model_weights(play.view(seat), rates)
  for amount in 5..=25 {
    expect (odds.chance_of_at_least(amount) - weights[amount..].sum() / weights.sum()).abs() < 1e-9
  }
}
