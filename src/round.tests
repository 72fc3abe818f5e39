// --- Fixtures, which other test files use too ---

// Returns a round with a lunch of 15 bowls after these bids, each of which may start a lean.
pub fn round_after(bids: [(Total, Bool)]) -> Round {
  var round = Round([1, 5, 4, 3, 2])
  for (amount, starts_lean) in bids { round.bid(amount, starts_lean) }
  round
}

// Bids upward from 5, and leans on the turns that ask for it, where the speaker still may.
pub fn played(lunch: [Bowls; 5], wants_to_lean: [Bool]) -> Round {
  var round = Round(lunch)
  for turn, wants in wants_to_lean.first_items(21) {
    round.bid(5 + turn, wants and round.view(round.speaker()).lean is none)
  }

  round
}

// --- Tests ---

test "a lean fakes one bowl from its bid on, and not on the keel" {
  plain = round_after([(8, false), (9, false), (10, false), (11, false), (12, false)])
  leaned = round_after([(8, false), (9, true), (10, false), (11, false), (12, false)])
  expect plain.bids.map(bid => bid.slide) == [6, 1, -4, -4, 1]
  expect leaned.bids.map(bid => bid.slide) == [6, 0, -5, -4, 2]
}

test "a bid has to be a raise" {
  var round = round_after([(10, false)])
  expect round.bid(each(9, 10), true) fails :too_low(10)
  expect round == round_after([(10, false)])
}

test "nobody leans twice" {
  var round = round_after([(8, true), (9, false), (10, false), (11, false), (12, false)])
  expect round.bid(13, true) fails :already_leaning
  round.bid(13, false)
  expect round.close(:challenge).leans == [0, none, none, none, none]
}

test "the opener can't challenge or call" {
  expect round_after([]).close(each(:challenge, :call(15))) fails :no_bid_yet
}

test "an exact bid stands, and a lean doesn't feed it" {
  expect round_after([(15, true)]).close(:challenge).loser() == 1
  expect round_after([(16, true)]).close(:challenge).loser() == 0
}

test "no bid is left after the highest" {
  expect round_after([]).view(0).lowest_bid() == 5
  expect round_after([(24, false)]).view(1).lowest_bid() == 25
  expect round_after([(25, false)]).view(1).lowest_bid() is none
}
