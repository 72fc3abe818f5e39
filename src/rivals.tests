import ./reckoning { Lunch }
import ./round { Round }

// Bids these amounts with no leans, and asks for the move of a rival who hardly expects any.
fn move_after(rival: Rival, lunch: Lunch, amounts: [Total], seed: u8) -> Move {
  var play = Round(lunch), whims = random.new(seed)
  for amount in amounts { play.bid(amount, false) }
  choose(rival, play.view(play.speaker()), [0.0001; 5], edit whims)
}

test "a bid that his own lunch rules out is challenged" (rival: Rival, seed: u8) {
  expect move_after(rival, [5, 1, 5, 5, 5], [22], seed) == :challenge
}

test "a bid that his own lunch makes certain is never challenged" (rival: Rival, seed: u8) {
  expect move_after(rival, [1, 5, 1, 1, 1], [9], seed) is :raise(_)
}

test "he doesn't bid 25 on four bowls while 24 may be false" (rival: Rival, seed: u8) {
  var play = Round([5, 4, 5, 5, 5]), whims = random.new(seed)
  for amount in [12, 14, 16, 17, 18, 24] { play.bid(amount, amount == 12 or amount == 17) }
  (seen, rates) = (play.view(1), [0.5, 0.5, 0.2, 0.5, 0.2])
  expect 0.85 < Odds(seen, rates).chance_of_at_least(24) < 1.0
  expect choose(rival, seen, rates, edit whims) == :call(24)
}

test "after a bid of 24, he calls, or picks whichever other move is less likely to lose" {
  set_time_limit(120s)
  (rate, bid_count) = (each(0.05, 0.3), each(1..=6))

  // The bits say who ate four bowls and not five, and who leans.
  for bits in 0..1024 {
    var lunch: Lunch = [5; 5], whims = random.new(bits)
    for seat in 0..5 { lunch[seat] -= (bits >> seat) & 1 }
    var play = Round(lunch)
    for turn in 0..bid_count {
      play.bid(25 - bid_count + turn, (bits >> (5 + turn)) & 1 == 1)
    }

    seen = play.view(play.speaker())
    odds = Odds(seen, [rate; 5])
    (challenge_loses, bid_loses) = (odds.chance_of_at_least(24), 1.0 - odds.chance_of_at_least(25))
    expect match choose(:genzo, seen, [rate; 5], edit whims) {
      :challenge => challenge_loses <= bid_loses
      :raise(_) => bid_loses <= challenge_loses
      :call(total) => odds.chance_of_exactly(total) >= 0.75
    }
  }
}

test "he reads the seal: the same bids and the same lunch, but other tips" (
  rival: Rival,
  seed: u8,
) {
  expect move_after(rival, [1, 2, 1, 2, 3], [8, 9, 10, 13], seed) == :call(9)
  expect move_after(rival, [5, 4, 5, 4, 3], [8, 9, 10, 13], seed) == :call(21)

  // Two tips aren't enough for a call.
  expect move_after(rival, [1, 1, 3, 1, 1], [8, 17], seed) == :challenge
  expect move_after(rival, [5, 5, 3, 5, 5], [8, 17], seed) is :raise(_)
}

test "he may call after a bid of 25" (rival: Rival, lunch: Lunch, seed: u8) {
  expect move_after(rival, lunch, [8, 9, 10, 25], seed) == :call(lunch.sum())
}

test "he calls on exactly three chances in four, and not on a little less" (
  rival: Rival,
  seed: u8,
) {
  var play = Round([3, 5, 1, 2, 1]), whims = random.new(seed)
  for amount in [5, 6, 7] { play.bid(amount, false) }
  seen = play.view(3)
  expect Odds(seen, [0.25; 5]).chance_of_exactly(12) == 0.75
  expect choose(rival, seen, [0.25; 5], edit whims) == :call(12)
  expect 0.74 < Odds(seen, [0.251; 5]).chance_of_exactly(12) < 0.75
  expect choose(rival, seen, [0.251; 5], edit whims) is :raise(_)
}

test "Kumo hiccups when he believes his bid, and not when he's bluffing" {
  var bluffs = 0
  for seed in 0..60 {
    :raise(raise) = move_after(:kumo, [3; 5], [12], u8(seed)) else panic("12 is likely")

    // The floe is level and he had three bowls, so 15 is the middle of his odds.
    expect (raise.gesture == :hiccup) == (raise.amount <= 15)
    if raise.gesture is none { bluffs += 1 }
  }

  expect 0 < bluffs < 30
}

test "Kumo hiccups on a bid whose chance is exactly a half" {
  // From his seat, 14 or more is just as likely as 13 or fewer.
  var play = Round([1, 3, 2, 1, 1]), even_bids = 0
  for amount in [5, 8] { play.bid(amount, false) }
  for seed in 0..60 {
    var whims = random.new(seed)
    :raise(raise) =
      choose(:kumo, play.view(2), [1.0 / 3.0; 5], edit whims) else panic("8 is likely")
    expect (raise.gesture == :hiccup) == (raise.amount <= 14)
    if raise.amount == 14 { even_bids += 1 }
  }

  expect even_bids > 0
}

test "Genzo makes both kinds of bid, and leans after just the modest ones" {
  var modest = 0
  for seed in 0..60 {
    :raise(raise) = move_after(:genzo, [3; 5], [12], u8(seed)) else panic("12 is likely")
    expect raise.starts_lean == (raise.amount == 13)
    if raise.amount == 13 { modest += 1 }
  }

  expect 10 < modest < 50
}

test "Tetsu leans on half his chances, and Kumo and Botan on half their bluffs" {
  rival: Rival = each(:kumo, :botan, :tetsu)
  var leans = 0
  for seed in 0..256 {
    :raise(raise) = move_after(rival, [3; 5], [16], u8(seed)) else panic("16 is likely enough")
    expect not raise.believes
    if raise.starts_lean { leans += 1 }
  }

  expect 0.42 < F64(leans) / 256.0 < 0.58
}

test "Tetsu leans as often when he believes his bid" {
  var leans = 0
  for seed in 0..256 {
    :raise(raise) = move_after(:tetsu, [3; 5], [], u8(seed)) else panic("he has to open")
    expect raise.believes
    if raise.starts_lean { leans += 1 }
  }

  expect 0.42 < F64(leans) / 256.0 < 0.58
}
