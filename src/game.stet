// A whole game: round after round, until someone has no dry towel left or the last round is over.
import random { Rng }
import ./floe { Seat, ring_size }
import ./reckoning { LeanRates, Lunch }
import ./rivals { Raise }
import ./round { Closing, Reveal, Round }
import ./stable { Gesture, Wrestler, everyone }
import ./view { Bid, Total, View }

pub const starting_towels = 4
const last_round = 15

pub type Towels = Int where 0 <= it

// Who has each seat.
pub type Order = [Wrestler; ring_size]

// How a bid was made.
pub data Manner { gesture: Gesture?, believed: Bool? }

// The player always bids like this: he shows no gesture, and nobody knows what he believes.
pub const blank_manner = Manner { gesture: none, believed: none }

// A finished round, with a manner for each bid.
pub data Record { order: Order, secrets: Reveal, manners: List<Manner> }

// Returns who went into the sea, if anyone did.
pub fn Record.loser(self) -> Wrestler? {
  spec eaten = @secrets.bowls.sum()
  spec bids = @secrets.bids
  spec is_bid_false = eaten < bids[bids.size - 1].amount
  spec bidder = @order[(bids.size - 1) % 5]
  spec closer = @order[bids.size % 5]
  claim match @secrets.closing {
    :challenge => result == if is_bid_false { bidder } else { closer }
    :call(named) if named != eaten => result == closer
    :call(_) => if is_bid_false { result == bidder } else { result is none }
  }

  // Nobody is dunked but for his own false bid, wrong challenge or wrong call.
  claim if result is some(wet) {
    (wet == bidder and is_bid_false)
      or (wet == closer and @secrets.closing == :challenge and not is_bid_false)
      or (wet == closer and @secrets.closing is :call(named) and named != eaten)
  }

  @order[try @secrets.loser()]
}

// Returns who won a fresh towel, if anyone did.
pub fn Record.right_caller(self) -> Wrestler? {
  claim if @secrets.closing is :call(named) and named == @secrets.bowls.sum() {
    result == @order[@secrets.bids.size % 5]
  } else {
    result is none
  }

  if @secrets.is_right_call() { @closer() } else { none }
}

// Returns who challenged or called.
pub fn Record.closer(self) -> Wrestler { @order[@secrets.closer()] }

// A bid as everyone saw it.
pub data Spoken { turn: Size, bid: Bid, gesture: Gesture? }

pub type Event = spoke(Spoken) | closed(Record)

pub type Game {
  towels: [Towels; ring_size],
  pub readonly order: Order,
  pub readonly past: List<Record>,
  round: Round,
  manners: List<Manner>,
  // The rivals draw from their own generator, so that they never touch the one that deals.
  deals: Rng,
  whims: Rng,
}
  // Each wrestler has four towels, plus his right calls, less his dunkings.
  claim every at in 0..5 { @towels[at] == towels_due(@past, everyone[at]) }
  // No game goes past round 15.
  claim @past.size <= 15
  claim if @past.size == 15 { @round.bids.is_empty() }
  // Everyone has a seat, and each bid has its manner.
  claim every wrestler: Wrestler { @order.has(wrestler) }
  claim @manners.size == @round.bids.size

spec fn towels_due(past: [Record], wrestler: Wrestler) -> Int {
  4
    + past.count(record => record.right_caller() == wrestler)
    - past.count(record => record.loser() == wrestler)
}

pub fn Game.new(seed: Int) -> Game {
  claim result.past.is_empty() and result.round.bids.is_empty() and result.order[0] != :you

  // The rivals' random numbers start from the seed alone, and not from the lunch.
  claim result.whims == random.stream(seed, 1)

  var deals = random.stream(seed, 0)

  // A rival opens, so that the player sees a bid and a tip before having to make one.
  order = shuffled_ring(everyone[deals.between(1, ring_size - 1)], edit deals)
  round = Round(deal_lunch(edit deals))
  Game {
    towels: [starting_towels; ring_size],
    order,
    past: [],
    round,
    manners: [],
    deals,
    whims: random.stream(seed, 1),
  }
}

fn deal_lunch(edit deals: Rng) -> Lunch {
  var lunch: Lunch = [view.min_bowls; ring_size]
  for edit bowls in lunch { bowls = deals.between(view.min_bowls, view.max_bowls) }
  lunch
}

fn shuffled_ring(opener: Wrestler, edit deals: Rng) -> Order {
  claim result[0] == opener
  claim every wrestler: Wrestler { result.has(wrestler) }

  var order = everyone
  order.swap(0, opener.index())
  deals.shuffle(edit order[1..])
  order
}

pub fn Game.towels_of(self, wrestler: Wrestler) -> Towels {
  claim result == towels_due(@past, wrestler)

  @towels[wrestler.index()]
}

pub fn Game.is_over(self) -> Bool {
  claim result == (@past.size == 15 or any wrestler in everyone { @towels_of(wrestler) == 0 })

  @past.size == last_round or @towels.has(0)
}

pub fn Game.speaker(self) -> Wrestler { @order[@round.speaker()] }

// Returns whoever has the most dry towels.
pub fn Game.driest(self) -> List<Wrestler> {
  claim every wrestler: Wrestler {
    result.has(wrestler) == every other in everyone { @towels_of(other) <= @towels_of(wrestler) }
  }

  // Somebody wins, and it isn't anyone who ran out while another stayed dry.
  claim not result.is_empty()
  claim every winner in result {
    every other in everyone {
      if @towels_of(other) > 0 { @towels_of(winner) > 0 }
    }
  }

  everyone.filter(wrestler => @towels.all(towels => towels <= @towels_of(wrestler)))
}

// True if the player can't tell the two games apart. They may differ in the rivals' bowls, leans
// and beliefs this round, and in the random numbers to come.
pub spec fn Game.looks_like(self, other: Game) -> Bool {
  @towels == other.towels
    and @order == other.order
    and @past == other.past
    and @your_view() == other.your_view()
    and @manners.map(manner => manner.gesture) == other.manners.map(manner => manner.gesture)
}

pub fn Game.your_view(self) -> View {
  claim @order[result.seat] == :you and result == @round.view(result.seat)

  @round.view(@order.find(:you) else panic("everyone has a seat"))
}

// Returns what everyone saw each of this round's bidders do, without what he believed.
pub fn Game.gestures(self) -> List<Gesture?> { @manners.map(manner => manner.gesture) }

// True if the speaker made this bid, nothing else happened, and `spoken` is what everyone saw.
spec fn Game.is_after_bid(
  self,
  earlier: Game,
  amount: Total,
  starts_lean: Bool,
  manner: Manner,
  spoken: Spoken,
) -> Bool {
  turn = earlier.round.bids.size
  spoken == Spoken { turn, bid: Bid { amount, slide: spoken.bid.slide }, gesture: manner.gesture }
    and @round.bids == earlier.round.bids + [spoken.bid]
    and @manners == earlier.manners + [manner]
    and every seat in 0..5 {
      @round.view(seat).bowls == earlier.round.view(seat).bowls
        and @round.view(seat).lean
          == if starts_lean and seat == turn % 5 { turn } else { earlier.round.view(seat).lean }
    }
    and @towels == earlier.towels
    and @order == earlier.order
    and @past == earlier.past
}

// Makes the player's bid.
pub fn Game.bid(edit self, amount: Total, starts_lean: Bool) -> Spoken {
  require not @is_over() and @speaker() == :you
  claim if fails { identical(self, old self) }
  claim @whims == old @whims

  // Only a bid that's too low or a second lean is refused.
  spec seen = (old @round).view((old @round).bids.size % 5)
  claim succeeds
    == (seen.bids.all(bid => bid.amount < amount) and not (starts_lean and seen.lean is not none))

  // The manner is spelled out, so that this checks `blank_manner` too.
  claim if succeeds {
    @is_after_bid(old self, amount, starts_lean, Manner { gesture: none, believed: none }, result)
  }

  @speak(amount, starts_lean, blank_manner)
}

fn Game.speak(edit self, amount: Total, starts_lean: Bool, manner: Manner) -> Spoken {
  require @past.size < last_round

  turn = @round.bids.size
  @round.bid(amount, starts_lean)
  @manners.push(manner)
  Spoken { turn, bid: @round.bids[turn], gesture: manner.gesture }
}

// True if the round was closed in this way, `record` tells it as it was, and whoever got wet, or
// else the caller, is to open the next.
spec fn Game.is_after_closing(self, earlier: Game, closing: Closing, record: Record) -> Bool {
  record.order == earlier.order
    and record.secrets.closing == closing
    and record.secrets.bids == earlier.round.bids
    and record.manners == earlier.manners
    and every seat in 0..5 {
      record.secrets.bowls[seat] == earlier.round.view(seat).bowls
        and record.secrets.leans[seat] == earlier.round.view(seat).lean
    }
    and @past == earlier.past + [record]
    and @round.bids.is_empty()
    and @order[0] == (record.loser() else earlier.order[earlier.round.bids.size % 5])
}

// Makes the player's challenge. He may name the bid that he means.
pub fn Game.challenge(edit self, named: Total?) -> Record {
  require not @is_over() and @speaker() == :you
  claim if fails { identical(self, old self) }
  claim if succeeds { @is_after_closing(old self, :challenge, result) }
  claim @whims == old @whims

  // It's refused only if nobody has bid, or if he names anything but the last bid.
  spec bids = (old @round).bids
  claim succeeds == (bids.size > 0 and (named is none or named == bids[bids.size - 1].amount))

  if named is some(amount) and @round.bids.last() is some(last) and amount != last.amount {
    fail round.Refusal.not_the_last_bid(last.amount)
  }

  @settle(:challenge)
}

// Makes the player's call.
pub fn Game.call(edit self, total: Total) -> Record {
  require not @is_over() and @speaker() == :you
  claim if fails { identical(self, old self) }
  claim if succeeds { @is_after_closing(old self, :call(total), result) }
  claim @whims == old @whims

  // Once someone has bid, any total will do.
  claim fails == (old @round).bids.is_empty()

  @settle(:call(total))
}

// Has the speaker close the round, gives and takes its towels, and deals the next.
fn Game.settle(edit self, closing: Closing) -> Record {
  require not @is_over()
  claim if fails { identical(self, old self) }
  claim fails == (old @round).bids.is_empty()
  claim if succeeds { @is_after_closing(old self, closing, result) }

  // The next lunch doesn't reach the rivals through their random numbers.
  claim @whims == old @whims

  // `is_after_closing` doesn't speak of towels. Only a right caller's and the loser's change.
  claim if succeeds {
    every wrestler: Wrestler {
      @towels_of(wrestler)
        == (old self).towels_of(wrestler)
          + (if wrestler == result.right_caller() { 1 } else { 0 })
          - if wrestler == result.loser() { 1 } else { 0 }
    }
  }

  secrets = @round.close(closing)
  record = Record { order: @order, secrets, manners: replace(edit @manners, []) }
  if record.right_caller() is some(caller) { @towels[caller.index()] += 1 }
  if record.loser() is some(loser) { @towels[loser.index()] -= 1 }
  @past.push(record)
  @order = shuffled_ring(record.loser() else record.closer(), edit @deals)
  @round = Round(deal_lunch(edit @deals))
  record
}

// Has the speaker, who is a rival, make his move.
pub fn Game.play_rival(edit self) -> Event {
  require not @is_over()

  // He's given the view from his own seat, and what past rounds have shown everyone.
  claim before rivals.choose(rival, seen, rates, whims) {
    seen.seat == (old @round).bids.size % 5
      and (old @order)[seen.seat] == :rival(rival)
      and seen == (old @round).view(seen.seat)
      and identical(rates, lean_rates(old @order, old @past))
      and whims == old @whims
  }

  // He chooses once, and what happens is just what he chose.
  claim rivals.choose.calls.size == 1
  claim every rivals.choose(_, _, _, _) returned move {
    match move {
      :raise(Raise { amount, starts_lean, gesture, believes }) => result is :spoke(spoken)
        and @is_after_bid(
          old self,
          amount,
          starts_lean,
          Manner { gesture, believed: believes },
          spoken,
        )
      :challenge => result is :closed(record) and @is_after_closing(old self, :challenge, record)
      :call(total) =>
        result is :closed(record) and @is_after_closing(old self, :call(total), record)
    }
  }

  :rival(rival) = @speaker() else panic("it's the player's turn")
  seen = @round.view(@round.speaker())
  move = rivals.choose(rival, seen, lean_rates(@order, @past), edit @whims)
  match move {
    :raise(Raise { amount, starts_lean, gesture, believes }) =>
      Event.spoke(@speak(amount, starts_lean, Manner { gesture, believed: believes }))
    :challenge => Event.closed(@settle(:challenge))
    :call(total) => Event.closed(@settle(:call(total)))
  } catch _ {
    panic("a rival's move is always allowed")
  }
}

fn lean_rates(order: Order, past: [Record]) -> LeanRates {
  var rates = [0.0; ring_size]
  for seat, wrestler in order { rates[seat] = lean_rate(wrestler, past) }
  rates
}

// Returns how often a wrestler has leaned when he could. It counts from one lean in three chances,
// so that a short record doesn't make anyone certain.
fn lean_rate(wrestler: Wrestler, past: [Record]) -> F64 {
  var leans = 1, chances = 3
  for record in past {
    for turn in 0..record.secrets.bids.size {
      seat = floe.speaker(turn)
      if record.order[seat] != wrestler { continue }
      chances += 1
      if record.secrets.leans[seat] == turn {
        leans += 1
        break
      }
    }
  }

  F64(leans) / F64(chances)
}
