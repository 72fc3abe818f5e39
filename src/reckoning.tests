import ./round { Round }

const even_rates: LeanRates = [0.5; 5]

// Bids upward from 5, and leans on the turns that ask for it, where the speaker still may.
fn played(lunch: Lunch, wants_to_lean: [Bool]) -> Round {
  var play = Round(lunch)
  for turn, wants in wants_to_lean.first_items(21) {
    play.bid(5 + turn, wants and play.view(play.speaker()).lean is none)
  }

  play
}

test "before any tip, every lunch with my own bowls fits" {
  fitting = lunches_that_fit(played([1, 5, 4, 3, 2], []).view(2), [none; 5])
  expect Set.of(fitting).size == 625 and fitting.all(lunch => lunch[2] == 4)
}

test "four honest tips and my own lunch give everyone away" (lunch: Lunch, seat: Seat) {
  seen = played(lunch, [false; 4]).view(seat)
  expect lunches_that_fit(seen, [none; 5]) == [lunch]
}

test "the truth is never ruled out" (lunch: Lunch, first: Bool, rest: List<Bool>, seat: Seat) {
  play = played(lunch, [first] + rest)
  seen = play.view(seat)
  leans = play.challenge().leans
  expect stories(seen, even_rates).count(story => story.leans == leans) == 1
  expect lunches_that_fit(seen, leans).has(lunch)
  expect Odds(seen, even_rates).weights[lunch.sum()] > 0.0
}

test "the stories' chances add up to one" (wants: List<Bool>, seat: Seat) {
  told = stories(played([3; 5], wants).view(seat), [0.1, 0.3, 0.5, 0.7, 0.9])
  expect (told.sum(story => story.chance) - 1.0).abs() < 1e-9
}

test "the opener's odds are those of four dice" {
  odds = Odds(played([2; 5], []).view(0), even_rates)
  expect odds.chance_of_at_least(6) == 1.0
  expect odds.chance_of_at_least(22) == 1.0 / 625.0
  expect odds.chance_of_at_least(23) == 0.0
}

fn expected_total(seen: View, rates: LeanRates) -> F64 {
  odds = Odds(seen, rates)
  var expected = 5.0
  for amount in 6..=25 { expected += odds.chance_of_at_least(amount) }
  expected
}

test "a lean makes the next speaker expect more, and less so from a known leaner" {
  honest = played([3; 5], [false]).view(1)
  faked = played([3; 5], [true]).view(1)
  fooled = expected_total(faked, [0.1; 5])
  expect fooled > expected_total(honest, [0.1; 5]) + 0.25
  expect fooled > expected_total(faked, [0.9; 5]) + 0.25
}
