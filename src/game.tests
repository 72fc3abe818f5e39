import ./reckoning { Odds }
import ./stable { Rival }

// --- Fixtures, which other test files use too. They're here to reach a Game's private fields. ---

// Returns a game in which it's the player's turn after these bids. If `leans`, he began to lean
// with the fifth from last, which was his.
pub fn after_bids(amounts: [Total], leans: Bool = false) -> Game {
  require not leans or amounts.size >= 5

  var game = Game(0)
  game.order.swap(amounts.size % 5, game.your_view().seat)
  for turn, amount in amounts {
    starts_lean = leans and turn == amounts.size - 5
    _ = game.speak(amount, starts_lean, blank_manner)
  }

  game
}

// Has Genzo open the round with this bid, on a lunch of 15 bowls, with the player to speak next.
pub fn opened_by_genzo(take game: Game, amount: Total) -> Game {
  game.order = everyone
  game.order.swap(0, 1)
  game.round = Round([3; 5])
  _ = game.speak(amount, false, blank_manner)
  game
}

// Returns a game in which these wrestlers have lost a round each, by bidding far too much. Before
// that, each of the callers has won a towel in a round that dunked nobody.
pub fn after_losses(losers: [Wrestler], callers: [Wrestler] = []) -> Game {
  var game = Game(0)
  for caller in callers {
    game = opened_by_genzo(game, 10)
    game.order.swap(1, game.order.find(caller) else panic("everyone has a seat"))
    _ = game.settle(:call(15))
  }

  for loser in losers {
    game.round = Round([3; 5])
    seat = game.order.find(loser) else panic("everyone has a seat")
    for turn in 0..=seat { _ = game.speak(20 + turn, false, blank_manner) }

    _ = game.settle(:challenge)
  }

  game
}

// Returns the game with other secrets that look the same from this seat. `pick` chooses which.
pub fn lookalike(game: Game, seat: Seat, pick: u32) -> Game {
  seen = game.round.view(seat)
  var rng = random.new(pick)
  leans = rng.choice(reckoning.leans_that_fit(seen)) else panic("the real leans fit")
  lunch = rng.choice(reckoning.lunches_that_fit(seen, leans)) else panic("these leans fit")

  var other = copy game
  other.round = Round(lunch)
  for turn, bid in seen.bids { other.round.bid(bid.amount, leans[turn % 5] == turn) }
  for edit manner in other.manners { manner.believed = manner.believed.map(_ => rng.chance(0.5)) }
  other.deals = rng
  expect other.round.view(seat) == seen
  other
}

pub fn real_total(game: Game) -> Int {
  List.filled_by(5, seat => game.round.view(seat).bowls).sum()
}

// --- Simulated players ---

// Ways to play the player's part.
type Style =
  | always_challenge
  | always_raise
  | ignore_the_seal
  | read_the_seal
  | read_the_habits
  | read_and_call

fn Game.play_you(edit self, style: Style) {
  seen = @your_view()
  if style == :read_and_call and not seen.bids.is_empty() {
    odds = Odds(seen, lean_rates(@order, @past))
    for total in 5..=25 {
      if odds.chance_of_exactly(total) < 0.75 { continue }
      _ = @call(total)
      return
    }
  }

  wants_to_raise = match style {
    :always_challenge => seen.bids.is_empty()
    :always_raise => true
    :ignore_the_seal => (seen.lowest_bid() else 26) <= seen.bowls + 13
    :read_the_seal | :read_and_call => is_raise_safer(seen, Odds(seen, lean_rates(@order, @past)))
    :read_the_habits => @habits_favor_a_raise()
  }

  if wants_to_raise and seen.lowest_bid() is some(lowest) {
    // A caller who never leaned would be easier to read than his rivals are.
    wants_to_lean = style == :always_raise or (style == :read_and_call and @past.size % 2 == 0)
    _ = @bid(max(lowest, seen.bowls + 6), wants_to_lean and seen.lean is none)
  } else {
    _ = @challenge(none)
  }
}

fn is_raise_safer(seen: View, odds: Odds) -> Bool {
  last = seen.bids.last() else return true
  lowest = seen.lowest_bid() else return false
  odds.chance_of_at_least(last.amount) >= 0.75 * (1.0 - odds.chance_of_at_least(lowest))
}

// Plays as someone who has learned the habits would, from what can be seen.
fn Game.habits_favor_a_raise(self) -> Bool {
  seen = @your_view()
  last = seen.bids.last() else return true
  var leans: reckoning.Leans = [none; 5]
  for turn, bid in seen.bids {
    seat = turn % 5
    is_modest = if turn == 0 {
      bid.amount <= 12
    } else {
      bid.amount == seen.bids[turn - 1].amount + 1
    }

    shows_lean = @manners[turn].gesture == :hum or (@order[seat] == :rival(:genzo) and is_modest)
    if shows_lean and leans[seat] is none { leans[seat] = turn }
  }

  var lunches = reckoning.lunches_that_fit(seen, leans)
  if @order.find(:rival(:botan)) is some(seat) and @manners.get(seat) is some(manner) {
    lunches.retain(lunch => (lunch[seat] >= 4) == (manner.gesture == :belly_pat))
  }

  wrong_to_challenge = lunches.count(lunch => lunch.sum() >= last.amount)
  wrong_to_raise = lunches.count(lunch => lunch.sum() <= last.amount)
  4 * wrong_to_challenge > 3 * wrong_to_raise
}

fn finished(seed: Int, style: Style) -> Game {
  var game = Game(seed)
  while not game.is_over() {
    if game.speaker() == :you { game.play_you(style) } else { _ = game.play_rival() }
  }

  game
}

// --- Towels and the end ---

test "a game ends when someone runs out or after round 15, and the towels add up" (
  seed: u8,
  style: Style,
) {
  game = finished(seed, style)
  ran_out = everyone.count(wrestler => game.towels_of(wrestler) == 0)
  expect (ran_out == 1 and game.past.size <= 15) or (ran_out == 0 and game.past.size == 15)
  for wrestler in everyone {
    towels = game.towels_of(wrestler)
    expect towels
      == 4
        + game.past.count(record => record.right_caller() == wrestler)
        - game.past.count(record => record.loser() == wrestler)
    expect game.driest().has(wrestler) == (towels == game.towels.max())
  }

  for number, record in game.past {
    expect everyone.all(wrestler => record.order.has(wrestler))
      and record.manners.size == record.secrets.bids.size
    if game.past.get(number - 1) is some(earlier) {
      expect record.order[0] == (earlier.loser() else earlier.right_caller())
    }
  }
}

test "a call gives and takes the right towels, and chooses the next opener" {
  // Genzo bids on a lunch of 15, and the player calls.
  (bid, call, towels, opener) = each(
    (15, 15, [5, 4, 4, 4, 4], everyone[0]),
    (16, 15, [5, 3, 4, 4, 4], everyone[1]),
    (15, 16, [3, 4, 4, 4, 4], everyone[0]),
    (16, 14, [3, 4, 4, 4, 4], everyone[0]),
  )

  var game = opened_by_genzo(Game(0), bid)
  _ = game.call(call)
  expect game.towels.map(count => Int(count)) == towels and game.speaker() == opener
}

test "towels have no upper limit, and a game in which nobody gets wet still ends" {
  var game = Game(0)
  for _ in 0..15 {
    game = opened_by_genzo(game, 10)
    _ = game.call(15)
  }

  expect game.is_over() and game.towels == [19, 4, 4, 4, 4]
}

// --- No peeking ---

fn expect_same_closing(first: Event, second: Event) {
  expect first is :closed(one)
    and second is :closed(other)
    and one.secrets.closing == other.secrets.closing
}

test "a rival's move is the same for any secrets that look the same to him" (
  seed: u8,
  lunch: Lunch,
) {
  // The first tip is the same if the keel's lunch changes, or two on one side swap theirs.
  [a, b, c, d, e] = lunch
  var one = Game(seed)
  one.order = everyone
  var other = copy one
  one.round = Round(lunch)
  other.round = Round([e, b, c, 6 - d, a])
  expect one.bid(13, false) == other.bid(13, false)
  match (one.play_rival(), other.play_rival()) {
    (:spoke(first), :spoke(second)) => {
      expect first.bid.amount == second.bid.amount and one.manners == other.manners
      expect one.round.view(1).lean == other.round.view(1).lean
    }
    (first, second) => expect_same_closing(first, second)
  }
}

test "at any point in a game, other secrets change neither a rival's move nor his later whims" (
  seed: Int,
  style: Style,
  pick: u32,
) {
  set_time_limit(120s)
  var game = Game(seed)
  while not game.is_over() {
    if game.speaker() == :you {
      game.play_you(style)
      continue
    }

    seat = game.round.speaker()
    var other = lookalike(game, seat, pick)
    match (game.play_rival(), other.play_rival()) {
      (:spoke(first), :spoke(second)) => {
        expect first.bid.amount == second.bid.amount and game.manners.last() == other.manners.last()
        expect game.round.view(seat).lean == other.round.view(seat).lean
      }
      (first, second) => expect_same_closing(first, second)
    }

    expect game.whims.next() == other.whims.next()
  }
}

// --- Remembering leans ---

test "the rivals remember who leans" {
  game = finished(1, :always_raise)
  expect lean_rates(everyone, []) == [1.0 / 3.0; 5]
  expect lean_rates(everyone, game.past)[0] > 0.6
  expect lean_rates(everyone, finished(1, :ignore_the_seal).past)[0] < 0.2
}

test "a lean rate counts each bid up to and including the one that began the lean" {
  // You lean on your second bid, Genzo on his first, and Kumo makes two bids without.
  var play = Round([3; 5])
  for turn in 0..8 { play.bid(5 + turn, turn == 1 or turn == 5) }

  // Botan's challenge or call is no chance to lean.
  record = Record {
    order: everyone,
    secrets: play.close(each(:challenge, :call(15), :call(16))),
    manners: [],
  }

  expect lean_rates(everyone, [record]) == [2.0 / 5.0, 2.0 / 4.0, 1.0 / 5.0, 1.0 / 4.0, 1.0 / 4.0]

  // A rate goes with the wrestler, wherever he sits next.
  var order = everyone
  order.reverse()
  expect lean_rates(order, [record, record])
    == [1.0 / 5.0, 1.0 / 5.0, 1.0 / 7.0, 3.0 / 5.0, 3.0 / 7.0]
}

// --- The deal ---

// The odds take every lunch to be equally likely, so a biased deal would cost the rivals their
// skill.
test "every two seats get every two helpings equally often, in the first round and the next" {
  is_first = each(true, false)
  var counts = Map<(Int, Int, Int, Int), Int>()
  for seed in 0..10_000 {
    var game = Game(seed)
    if not is_first {
      game.round.bid(5, false)
      game.manners.push(blank_manner)
      _ = game.settle(:challenge)
    }

    for a in 0..5 {
      for b in 0..a {
        counts.increment((a, b, game.round.view(a).bowls, game.round.view(b).bowls))
      }
    }
  }

  // Each is expected 400 times, give or take 20.
  expect counts.size == 250 and counts.values().all(count => 320 < count < 480)
}

test "the rivals' random numbers say nothing about the deal" {
  var counts = Map<(Int, Int, Int, Int), Int>()
  for seed in 0..10_000 {
    var game = Game(seed)
    for draw in 0..20 {
      whim = game.whims.below(5)
      for seat in 0..5 {
        counts.increment((draw, whim, seat, game.round.view(seat).bowls))
      }
    }
  }

  // Each is expected 400 times, give or take 20.
  expect counts.size == 2500 and counts.values().all(count => 300 < count < 500)
}

test "any rival may open the game, and the other seats come in any order" {
  var orders = Set<List<Int>>()
  for seed in 0..2000 {
    orders.add(Game(seed).order.map(wrestler => wrestler.index()))
  }

  expect orders.size == 4 * 24
}

// --- The rivals' skill ---

// Returns the player's share of the dunkings in a hundred games. An even share is 0.2.
fn share_of_losses(style: Style) -> F64 {
  var dunkings = 0, losses = 0
  for seed in 0..100 {
    past = finished(seed, style).past
    dunkings += past.count(record => record.loser() is not none)
    losses += past.count(record => record.loser() == :you)
  }

  F64(losses) / F64(dunkings)
}

test "the rivals beat anyone who ignores the seal" {
  set_time_limit(120s)
  expect share_of_losses(each(:always_challenge, :always_raise, :ignore_the_seal)) > 0.27
}

test "reading the seal draws level with the rivals, and learning their habits beats them" {
  set_time_limit(120s)
  by_seal = share_of_losses(:read_the_seal)
  expect 0.18 < by_seal < 0.23
  expect share_of_losses(:read_the_habits) < min(by_seal, 0.19)
}

test "good reading pays: with calls, it ends with about as many towels as a rival has" {
  set_time_limit(120s)
  scores = List.filled_by(100, seed => finished(seed, :read_and_call).towels)
  share = F64(scores.sum(towels => towels[0])) / F64(scores.sum(towels => towels.sum()))
  expect 0.18 < share < 0.23
}
