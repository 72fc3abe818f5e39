import ./round { Round }
import ./stable { everyone }

// The player opens, having eaten 1 of the 15 bowls.
fn seen_after(bids: [(Total, Bool)]) -> View {
  var play = Round([1, 5, 4, 3, 2])
  for (amount, starts_lean) in bids { play.bid(amount, starts_lean) }
  play.view(0)
}

test "one tip narrows the lunches" {
  expect think(everyone, seen_after([(8, false)]), [])[1..] == [
    "Suppose that no rival is leaning.",
    "  Bowls: you 1, Genzo 3-5, Kumo 3-5, Botan 1-5, Tetsu 1-3",
    "  Total:  11  12  13  14  15  16  17  18  19",
    "  Ways:    3   3   5   5   6   3   3   1   1",
  ]
}

test "the right suspicion finds the truth, and the player's own lean is allowed for" {
  seen = seen_after([(8, true), (9, true), (10, false), (11, false), (12, false)])
  expect think(everyone, seen, [each(:rival(:genzo), :bid(9))])[1..] == [
    "Suppose that Genzo has leaned since bidding 9.",
    "  Bowls: you 1, Genzo 5, Kumo 4, Botan 3, Tetsu 2",
    "  Total:  15",
    "  Ways:    1",
  ]
  expect think(everyone, seen, [])[2].starts_with("No lunch would")
}

test "a wrong suspicion is answered with the simplest ones that fit" {
  faked = seen_after([(8, true), (9, true), (10, false), (11, false), (12, false)])
  expect think(everyone, faked, [])[3..] == ["  think 9  (Genzo leaning)"]

  honest = seen_after([(8, false), (9, false), (10, false), (11, false), (12, false)])
  expect think(everyone, honest, [:bid(9)])[3..] == ["  think  (no rival leaning)"]
}

test "only a rival's bid can be suspected" {
  seen = seen_after([(8, false), (9, false)])
  expect think(everyone, seen, [:rival(:kumo)]) fails :has_not_bid(:kumo)
  expect think(everyone, seen, [:bid(each(8, 10))]) fails :no_such_bid(_)
}
