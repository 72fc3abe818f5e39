import ./round { Round, played }

const even_rates: LeanRates = [0.5; 5]

test "before any tip, every lunch with my own bowls fits" {
  fitting = lunches_that_fit(played([1, 5, 4, 3, 2], []).view(2), [none; 5])
  expect Set.of(fitting).size == 625 and fitting.all(lunch => lunch[2] == 4)
}

test "four honest tips and my own lunch give everyone away" (lunch: Lunch, seat: Seat) {
  seen = played(lunch, [false; 4]).view(seat)
  expect lunches_that_fit(seen, [none; 5]) == [lunch]
}

test "the truth is never ruled out" (lunch: Lunch, first: Bool, rest: List<Bool>, seat: Seat) {
  play = played(lunch, [first] + rest)
  seen = play.view(seat)
  leans = play.close(:challenge).leans
  expect possible_leans(seen).count(guess => guess == leans) == 1
  expect lunches_that_fit(seen, leans).has(lunch)
  expect Odds(seen, even_rates).weights[lunch.sum()] > 0.0
}

test "the lunches that may fit are those of all the possible leans, once each" (
  lunch: Lunch,
  wants: List<Bool>,
  seat: Seat,
) {
  seen = played(lunch, wants).view(seat)
  due = Set.of(possible_leans(seen).flat_map(leans => lunches_that_fit(seen, leans)))
  found = lunches_that_may_fit(seen, [none; 5])
  expect Set.of(found) == due and found.size == due.size
}

test "the chances of the possible leans add up to one" (wants: List<Bool>, seat: Seat) {
  seen = played([3; 5], wants).view(seat)
  total = possible_leans(seen).sum(leans => chance_of_leans(seen, leans, [0.1, 0.3, 0.5, 0.7, 0.9]))
  expect (total - 1.0).abs() < 1e-9
}

test "the opener's odds are those of four dice" {
  odds = Odds(played([2; 5], []).view(0), even_rates)
  expect odds.chance_of_at_least(6) == 1.0
  expect odds.chance_of_at_least(22) == 1.0 / 625.0
  expect odds.chance_of_at_least(23) == 0.0
}

fn expected_total(seen: View, rates: LeanRates) -> F64 {
  odds = Odds(seen, rates)
  var expected = 5.0
  for amount in 6..=25 { expected += odds.chance_of_at_least(amount) }
  expected
}

test "a lean makes the next speaker expect more, and less so from a known leaner" {
  honest = played([3; 5], [false]).view(1)
  faked = played([3; 5], [true]).view(1)
  fooled = expected_total(faked, [0.1; 5])
  expect fooled > expected_total(honest, [0.1; 5]) + 0.25
  expect fooled > expected_total(faked, [0.9; 5]) + 0.25
}

// Lean rates as fractions, so that the model has nothing to round.
data ExactRates { leans: [Int; 5], out_of: Int }

// A slow model of the odds, which shares no code with them. It tries every lunch with every way
// that the others could have leaned, and returns a whole-number weight for each total.
fn model_weights(seen: View, rates: ExactRates) -> [Int; 26] {
  var weights = [0; 26]
  for (leans, chance) in model_leans(seen, rates, 0) {
    for code in 0..3125 {
      lunch = [
        code % 5 + 1,
        code / 5 % 5 + 1,
        code / 25 % 5 + 1,
        code / 125 % 5 + 1,
        code / 625 + 1,
      ]
      if lunch[seen.seat] == seen.bowls {
        weights[lunch.sum()] += chance * model_credit(seen, lunch, leans)
      }
    }
  }

  weights
}

// Returns each way that the seats from this one on could have leaned, with its relative chance.
fn model_leans(seen: View, rates: ExactRates, seat: Size) -> List<(List<Lean>, Int)> {
  if seat == 5 { return [([], 1)] }

  var ways: List<(Lean, Int)> = [], still_upright = 1
  if seat == seen.seat {
    ways.push((seen.lean, 1))
  } else {
    for turn in seat..seen.bids.size by 5 {
      for edit way in ways { way.1 *= rates.out_of }
      ways.push((turn, still_upright * rates.leans[seat]))
      still_upright *= rates.out_of - rates.leans[seat]
    }

    ways.push((none, still_upright))
  }

  var all_ways = List<(List<Lean>, Int)>()
  for (rest, rest_chance) in model_leans(seen, rates, seat + 1) {
    for (lean, chance) in ways { all_ways.push(([lean] + rest, chance * rest_chance)) }
  }

  all_ways
}

// It's 0 if the seal rules this out. A false bid that someone else made counts for 3, to any other
// bid's 5.
fn model_credit(seen: View, lunch: [Int; 5], leans: [Lean]) -> Int {
  var credit = 1
  for turn, bid in seen.bids {
    var slide = 0
    for step, side in [-1, 1, 1, 0, -1] {
      seat = (turn + step) % 5
      slide += side
        * (lunch[seat] + if leans[seat] is some(since) and since <= turn { 1 } else { 0 })
    }

    if slide != bid.slide { return 0 }
    credit *= if turn % 5 != seen.seat and lunch.sum() < bid.amount { 3 } else { 5 }
  }

  credit
}

// Rivals act on whether a chance reaches a mark, such as a half, so it isn't enough to be close.
fn expect_exact_odds(seen: View, rates: ExactRates) {
  var float_rates = [0.0; 5]
  for seat, leans in rates.leans { float_rates[seat] = F64(leans) / F64(rates.out_of) }
  odds = Odds(seen, float_rates)
  weights = model_weights(seen, rates)
  for amount in 5..=25 {
    expect_chance(odds.chance_of_at_least(amount), weights[amount..].sum(), weights.sum())
    expect_chance(odds.chance_of_exactly(amount), weights[amount], weights.sum())
  }
}

fn expect_chance(chance: F64, part: Int, whole: Int) {
  expect (chance - F64(part) / F64(whole)).abs() < 1e-9
  for percent in 1..100 {
    expect (chance >= F64(percent) / 100.0) == (100 * part >= percent * whole)
  }
}

// Seven bids are enough for two wrestlers to have had a second chance to lean.
type BidCount = Int where 0 <= it <= 7

test "the odds are those of a slow model" (
  lunch: Lunch,
  wants_to_lean: [Bool; 7],
  bid_count: BidCount,
  seat: Seat,
) {
  set_time_limit(120s)
  var play = Round(lunch)
  for turn in 0..bid_count {
    play.bid(9 + 2 * turn, wants_to_lean[turn] and play.view(play.speaker()).lean is none)
  }

  expect_exact_odds(play.view(seat), ExactRates { leans: [1, 3, 5, 7, 9], out_of: 10 })
}

// Ties are commonest while everyone has the same lean rate, as in a game's first round.
test "a chance that's exactly on a mark reaches it, whatever the lunch" {
  set_time_limit(120s)
  bid_count = each(1..=4)
  for bowls in 1..=5 {
    before_any_tip = played([bowls; 5], []).view(bid_count)
    for lunch in lunches_that_fit(before_any_tip, [none; 5]) {
      seen = played(lunch, List.filled(bid_count, false)).view(bid_count)
      expect_exact_odds(seen, ExactRates { leans: [1; 5], out_of: 3 })
    }
  }
}

test "in the game with seed 38, a lean takes Genzo from a sure 10 to 15 at 82 in 100" {
  (leans, total, percent) = each((false, 10, 100.0), (true, 15, 82.0))
  var play = Round([2, 1, 2, 4, 1])
  for amount in 9..=13 { play.bid(amount, amount == 9 or (leans and amount == 13)) }
  expect (Odds(play.view(0), [1.0 / 3.0; 5]).chance_of_exactly(total) * 100.0).round() == percent
}
