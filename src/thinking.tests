import ./commands
import ./round { played, round_after }
import ./stable { everyone }

test "one tip narrows the lunches" {
  expect think(everyone, round_after([(8, false)]).view(0), Guess {})[1..] == [
    "Suppose that no rival is leaning.",
    "  Bowls: you 1, Genzo 3-5, Kumo 3-5, Botan 1-5, Tetsu 1-3",
    "  Total:  11  12  13  14  15  16  17  18  19",
    "  Ways:    3   3   5   5   6   3   3   1   1",
  ]
}

test "the right suspicion finds the truth, and the player's own lean is allowed for" {
  seen = round_after([(8, true), (9, true), (10, false), (11, false), (12, false)]).view(0)
  expect think(everyone, seen, Guess { suspicions: [each(:rival(:genzo), :bid(9))] })[1..] == [
    "Suppose that Genzo has leaned since bidding 9.",
    "  Bowls: you 1, Genzo 5, Kumo 4, Botan 3, Tetsu 2",
    "  Total:  15",
    "  Ways:    1",
  ]
  expect think(everyone, seen, Guess {})[2].starts_with("No lunch would")
}

const safe_way = `To allow for every lean that could fit, type "think any".`

test "a wrong suspicion is answered with the simplest ones that fit" {
  faked = round_after([(8, true), (9, true), (10, false), (11, false), (12, false)]).view(0)
  expect think(everyone, faked, Guess {})[3..] == ["  think 9  (Genzo leaning)", safe_way]

  honest = round_after([(8, false), (9, false), (10, false), (11, false), (12, false)]).view(0)
  expect think(everyone, honest, Guess { suspicions: [:bid(9)] })[3..]
    == ["  think  (no rival leaning)", safe_way]
}

test "only a rival's bid can be suspected" {
  seen = round_after([(8, false), (9, false)]).view(0)
  expect think(everyone, seen, Guess { suspicions: [:rival(:kumo)] }) fails :has_not_bid(:kumo)
  expect think(everyone, seen, Guess { suspicions: [:bid(each(8, 10))] }) fails :no_such_bid(_)
}

fn answer(seen: View, line: Str) -> Lines {
  :think(guess) = commands.parse(line) else panic("it's a line that begins with think")
  think(everyone, seen, guess)[1..]
}

test "with any, a suspect's lean is still held to its bid" {
  honest = round_after([(8, false), (9, false), (10, false), (11, false), (12, false), (13, false)])
    .view(0)
  expect answer(honest, each("think any 9", "think genzo any")) == [
    "Suppose that Genzo has leaned since bidding 9, and that each other rival may",
    "have leaned from any one of his bids, or not at all.",
    "Nothing fits all of that.",
  ]
}

type BidCount = Int where 0 <= it <= 21

test "plain think any includes the real total and everyone's real bowls" (
  lunch: Lunch,
  wants_to_lean: [Bool; 21],
  bid_count: BidCount,
  seat: floe.Seat,
) {
  seen = played(lunch, wants_to_lean[..bid_count]).view(seat)
  lines = answer(seen, "think any")
  [bowls, amounts, _] = lines.last_items(3) else panic("there are three lines of findings")
  expect amounts.starts_with("  Total:") and amounts.words().has("{lunch.sum()}")
  for at, part in bowls.split(',').list() {
    digits = part.bytes.filter_map(byte => byte.to_digit(10))
    expect digits[0] <= lunch[at] <= digits[digits.size - 1]
  }
}

// Returns each command that an answer offers, whether it's listed or in quotes.
fn commands_offered(lines: Lines) -> List<Text> {
  lines.filter_map(line => {
    rest = try line.cut_text("think").1
    "think{rest.cut('(').0.cut('"').0}"
  })
}

test "whenever think suggests what to type, one of its suggestions includes the real total" (
  lunch: Lunch,
  wants_to_lean: [Bool; 21],
  bid_count: BidCount,
) {
  set_time_limit(120s)
  seen = played(lunch, wants_to_lean[..bid_count]).view(bid_count % 5)
  var offers = Set.of([commands_offered(answer(seen, "think"))])
  for turn, bid in seen.bids {
    if turn % 5 != seen.seat {
      offers.add(commands_offered(answer(seen, "think {bid.amount}")))
    }
  }

  for offered in offers {
    shown = offered.flat_map(line => answer(seen, line)).filter(line => line.contains("Total:"))
    expect offered.is_empty() or shown.any(line => line.words().has("{lunch.sum()}"))
  }
}

// A slow model, which plays the round again with this lunch. A rival leans just when the seal would
// otherwise miss its mark. Returns the leans, or none if no leans explain the lunch.
fn model_leans(seen: View, lunch: Lunch) -> Leans? {
  var play = Round(lunch), leans: Leans = [none; 5]
  for turn, bid in seen.bids {
    var upright = copy play
    upright.bid(bid.amount, false)
    seat = turn % 5
    starts_lean = if seat == seen.seat {
      seen.lean == turn
    } else {
      leans[seat] is none and upright.bids[turn] != bid
    }

    if starts_lean { leans[seat] = turn }
    play.bid(bid.amount, starts_lean)
    if play.bids[turn] != bid { return none }
  }

  leans
}

test "any mix of words finds the lunches that a slow model does" (
  real: Lunch,
  wants_to_lean: [Bool; 21],
  bid_count: BidCount,
  suspected: [Bool; 4],
  others_may_lean: Bool,
  limits: [Limit?; 2],
) {
  set_time_limit(120s)
  seen = played(real, wants_to_lean[..bid_count]).view(0)
  var guess = Guess { others_may_lean, limits: limits.filter_map(limit => limit) }
  var supposed: Leans = [none; 5]
  for seat in 1..min(5, bid_count) {
    if not suspected[seat - 1] { continue }
    guess.suspicions.push(:rival(Rival.all[seat - 1]))
    supposed[seat] = seat
  }

  var due = List<Lunch>()
  for code in 0..625 {
    lunch: Lunch = [real[0], code % 5 + 1, code / 5 % 5 + 1, code / 25 % 5 + 1, code / 125 + 1]
    leans = model_leans(seen, lunch) else continue
    has_the_leans = [1, 2, 3, 4].all(
      seat => leans[seat] == supposed[seat] or (others_may_lean and supposed[seat] is none)
    )
    has_the_bowls =
      guess.limits.all(limit => limit.least <= lunch[1 + Int(limit.rival)] <= limit.most)
    if has_the_leans and has_the_bowls { due.push(lunch) }
  }

  lines = think(everyone, seen, guess)
  expect lines.has(safe_way) == lines.any(line => line.starts_with("  think"))
  if not due.is_empty() {
    expect lines.last_items(3) == [helpings(everyone, due)] + totals(due)
  } else if others_may_lean or not guess.limits.is_empty() {
    expect lines.last() == "Nothing fits all of that."
  } else {
    expect lines.any(line => line.starts_with("No lunch would")) and lines.last() == safe_way
  }
}
