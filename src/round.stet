// One round of bidding. This module keeps the secrets until someone challenges or calls.
import ./floe { Load, Seat, ring_size }
import ./view { Bid, Bowls, Lean, Total, View }

pub type Round { bowls: [Bowls; ring_size], leans: [Lean; ring_size], pub readonly bids: List<Bid> }
  // The seal never lies.
  claim every turn, bid in @bids { bid.slide == true_slide(@bowls, @leans, turn) }
  // Bids only go up.
  claim every turn in 1..@bids.size { @bids[turn - 1].amount < @bids[turn].amount }
  // A lean begins with one of the leaner's own bids.
  claim every seat in 0..5 {
    if @leans[seat] is some(since) { since < @bids.size and since % 5 == seat }
  }

// A move that ends the round: a challenge of the last bid, or a call of the exact total.
pub type Closing = challenge | call(Total)

// Everything about a round that has ended.
pub data Reveal {
  bowls: [Bowls; ring_size],
  leans: [Lean; ring_size],
  bids: Bids,
  closing: Closing,
}

pub type Bids = List<Bid> where it.size > 0

pub type Refusal = too_low(Total) | already_leaning | no_bid_yet | not_the_last_bid(Total)

// The slide that the rules call for. It shares no code with the floe, which it checks.
pub spec fn true_slide(bowls: [Bowls; 5], leans: [Lean; 5], turn: Int) -> Int {
  true_load(bowls, leans, (turn + 1).floor_mod(5), turn)
    + true_load(bowls, leans, (turn + 2).floor_mod(5), turn)
    - true_load(bowls, leans, turn.floor_mod(5), turn)
    - true_load(bowls, leans, (turn + 4).floor_mod(5), turn)
}

spec fn true_load(bowls: [Bowls; 5], leans: [Lean; 5], seat: Seat, turn: Int) -> Int {
  bowls[seat] + if leans[seat] is some(since) and since <= turn { 1 } else { 0 }
}

pub fn Round.new(bowls: [Bowls; ring_size]) -> Round {
  claim result.bowls == bowls and result.bids.is_empty()

  Round { bowls, leans: [none; ring_size], bids: [] }
}

pub fn Round.speaker(self) -> Seat { floe.speaker(@bids.size) }

pub fn Round.view(self, seat: Seat) -> View {
  // A view holds nobody else's lunch or lean.
  claim result.seat == seat and result.bowls == @bowls[seat] and result.lean == @leans[seat]
  claim result.bids == @bids

  View { seat, bowls: @bowls[seat], lean: @leans[seat], bids: @bids }
}

// Two rounds give a wrestler the same view if they differ only in the others' secrets. This is
// about every field of a View and a Bid, even one that's added later.
pub proof fn view_keeps_secrets(one: Round, other: Round, seat: Seat) {
  require one.bowls[seat] == other.bowls[seat] and one.leans[seat] == other.leans[seat]
  require one.bids.size == other.bids.size
  require every turn, bid in one.bids {
    bid.amount == other.bids[turn].amount and bid.slide == other.bids[turn].slide
  }

  claim one.view(seat) == other.view(seat)
}

// Makes the speaker's bid, circles the ring and tips the floe.
pub fn Round.bid(edit self, amount: Total, starts_lean: Bool) {
  spec seat = (old @bids).size % 5
  spec is_raise = (old @bids).all(bid => bid.amount < amount)
  claim succeeds == (is_raise and not (starts_lean and (old @leans)[seat] is not none))
  claim if fails { identical(self, old self) }
  claim if succeeds {
    @bids.size == old @bids.size + 1 and @bids[old @bids.size].amount == amount
  }

  claim @bids[..old @bids.size] == old @bids and @bowls == old @bowls
  claim every other in 0..5 {
    @leans[other]
      == if succeeds and starts_lean and other == seat {
        old @bids.size
      } else {
        (old @leans)[other]
      }
  }

  turn = @bids.size
  if @bids.last() is some(last) and amount <= last.amount { fail Refusal.too_low(last.amount) }
  if starts_lean {
    edit lean = @leans[floe.speaker(turn)]
    if lean is not none { fail Refusal.already_leaning }
    lean = turn
  }

  @bids.push(Bid { amount, slide: floe.slide_after(turn, loads_at(turn, @bowls, @leans)) })
}

// Has the speaker end the round, which brings out every secret.
pub fn Round.close(self, closing: Closing) -> Reveal {
  claim fails == @bids.is_empty()
  claim if succeeds {
    result.bowls == @bowls
      and result.leans == @leans
      and result.bids == @bids
      and result.closing == closing
  }

  if @bids.is_empty() { fail Refusal.no_bid_yet }
  Reveal { bowls: @bowls, leans: @leans, bids: @bids, closing }
}

pub fn loads_at(
  turn: Size,
  bowls: [Bowls; ring_size],
  leans: [Lean; ring_size],
) -> [Load; ring_size] {
  var loads: [Load; ring_size] = [0; ring_size]
  for seat in 0..ring_size {
    loads[seat] = bowls[seat] + if view.is_leaning(leans[seat], turn) { 1 } else { 0 }
  }

  loads
}

pub fn Reveal.total(self) -> Int { @bowls.sum() }
pub fn Reveal.last_amount(self) -> Total { @bids[@bids.size - 1].amount }
pub fn Reveal.bidder(self) -> Seat { floe.speaker(@bids.size - 1) }
pub fn Reveal.closer(self) -> Seat { floe.speaker(@bids.size) }
pub fn Reveal.bid_stands(self) -> Bool { @total() >= @last_amount() }
pub fn Reveal.is_right_call(self) -> Bool { @closing is :call(named) and named == @total() }

// Returns who goes into the sea. Nobody does after a right call on a bid that stands.
pub fn Reveal.loser(self) -> Seat? {
  // A bid that's met exactly is true, and leans don't count as bowls.
  spec eaten = @bowls[0] + @bowls[1] + @bowls[2] + @bowls[3] + @bowls[4]
  spec last_turn = @bids.size - 1
  claim match @closing {
    :call(named) if named != eaten => result == (last_turn + 1) % 5
    _ if eaten < @bids[last_turn].amount => result == last_turn % 5
    :call(_) => result is none
    :challenge => result == (last_turn + 1) % 5
  }

  is_closer_wrong = match @closing {
    :challenge => @bid_stands()
    :call(_) => not @is_right_call()
  }

  if is_closer_wrong { @closer() } else if @bid_stands() { none } else { @bidder() }
}
