// Returns a session in which it's the player's turn in a round that has a bid.
fn at_your_turn(seed: Int) -> Session {
  var sitting = Session(seed)
  while sitting.stage != :your_turn or sitting.play.your_view().bids.is_empty() {
    _ = sitting.answer(if sitting.stage == :your_turn { "5" } else { "" })
  }

  sitting
}

// Plays to the end, and returns all that was said.
fn rest_of_game(take sitting: Session) -> Lines {
  var lines: Lines = []

  // Sixteen rounds are the most that the towels allow.
  for _ in 0..16 {
    for line in ["", "c", "25"] {
      if not sitting.has_ended() { lines += sitting.answer(line) }
    }
  }

  expect sitting.has_ended() and sitting.play.is_over()
  lines
}

test "a refused line is explained, and changes nothing" {
  var sitting = at_your_turn(1)
  (line, start) = each(
    ("5 lean", "The bid is already"),
    ("26", "Everyone ate from 1 to 5"),
    ("lean", "A lean goes with a bid"),
    ("think 25", "No rival has bid 25"),
    ("", "Type a number"),
    ("seconds, please", "Type a number"),
  )

  expect sitting.answer(line)[0].starts_with(start)
  expect rest_of_game(sitting) == rest_of_game(at_your_turn(1))
}

test "a move between rounds isn't played blind" {
  var sitting = Session(1)
  expect sitting.answer(each("12", "c"))
    == ["The round hasn't begun yet.", "", "> Press Enter for round 1."]
  expect rest_of_game(sitting) == rest_of_game(Session(1))
}

table Typed | line: Str {
  enter     | ""
  low_bid   | "9 lean"
  bid       | "14"
  lean      | "16 lean"
  top_bid   | "25"
  challenge | "c"
  think     | "think"
  suspect   | "think genzo tetsu"
  recall    | "recall botan"
  help      | "help"
}

test "whatever is typed, the game can be finished, and its lines fit a terminal" (
  seed: Int,
  typed: List<Typed>,
) {
  var sitting = Session(seed), lines = sitting.greeting()
  for each_line in typed {
    if not sitting.has_ended() { lines += sitting.answer(each_line.line) }
  }

  lines += rest_of_game(sitting)
  for line in lines.join("\n").lines() { expect line.size <= 80 }
}
