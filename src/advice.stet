// All that a line is told when it isn't understood or can't be obeyed. Advice never urges a move
// that can't be made, so some depends on `seen`: the player's view, or none before a round.
import ./commands { Mistake }
import ./round { Refusal }
import ./thinking { Groundless }
import ./view { View }

pub const not_begun = "The round hasn't begun yet."
pub const no_such_round = "There's been no such round."

pub fn for_mistake(mistake: Mistake, seen: View?) -> Text {
  match mistake {
    :unknown => what_to_type(seen)
    :lean_without_bid => how_to_lean(seen)
    :call_without_total => how_to_call(seen)
    :impossible_total => "Everyone ate from 1 to 5 bowls, so a bid is from 5 to 25."
    :impossible_bowls => `Give his bowls from 1 to 5, as in "botan=4" or "botan=1-3".`
    :impossible_round => no_such_round
    :recall_without_topic => `Name a rival or a round, as in "recall kumo" or "recall 2".`
    :unknown_rival => "Your rivals are Genzo, Kumo, Botan and Tetsu."
  }
}

fn what_to_type(seen: View?) -> Text {
  match seen {
    none => `Press Enter to begin the round, or type "help".`
    some(now) if now.bids.is_empty() => `Type a number to bid, or "help".`
    some(now) if now.lowest_bid() is none => `Type "challenge" or "help".`
    some(_) => `Type a number to bid, "challenge", or "help".`
  }
}

fn how_to_lean(seen: View?) -> Text {
  match seen {
    none => not_begun
    some(now) if now.lowest_bid() is none => for_refusal(:too_low(view.max_total))
    some(now) if now.lean is not none => for_refusal(:already_leaning)
    some(_) => `A lean goes with a bid: type the number and then "lean".`
  }
}

fn how_to_call(seen: View?) -> Text {
  match seen {
    none => not_begun
    some(now) if now.bids.is_empty() => for_refusal(:no_bid_yet)
    some(_) => `Name the total, as in "exactly 16".`
  }
}

pub fn for_refusal(refusal: Refusal) -> Text {
  match refusal {
    :too_low(last) if last == view.max_total =>
      "The bid is already {last}, and none is higher. Challenge it, or call the total."
    :too_low(last) => "The bid is already {last}. Go higher, or challenge it."
    :already_leaning => "You're already leaning, and will be until the round ends. Just bid."
    :no_bid_yet => "Nobody has bid yet. It's your honor to open."
    :not_the_last_bid(last) => "You can only challenge the last bid, which is {last}."
  }
}

pub fn for_suspicion(fault: Groundless) -> Text {
  match fault {
    :has_not_bid(rival) => "{rival.title} hasn't bid, so he can't be leaning."
    :no_such_bid(amount) => "No rival has bid {amount} this round."
  }
}
