// Does the seal's arithmetic for the player. Guessing who leans is still up to the player.
import ./floe { ring_size }
import ./game { Order }
import ./narration { Lines }
import ./reckoning { Leans, Lunch }
import ./round { Round }
import ./stable { Rival }
import ./view { Bowls, Total, View }

// A rival who may have leaned: from his first bid, or from the bid of this amount.
pub type Suspicion = rival(Rival) | bid(Total)

pub type Groundless = has_not_bid(Rival) | no_such_bid(Total)

// What a rival is supposed to have eaten.
pub data Limit { rival: Rival, least: Bowls, most: Bowls } where least <= most

// All that the player asks to suppose.
pub data Guess {
  suspicions: List<Suspicion> = [],
  others_may_lean: Bool = false,  // Each rival who isn't suspected may have leaned from any bid.
  limits: List<Limit> = [],
}

fn Guess.has_only_suspicions(self) -> Bool { not @others_may_lean and @limits.is_empty() }

pub fn think(order: Order, seen: View, guess: Guess) -> Lines {
  leans = supposed_leans(order, seen, guess.suspicions)
  lunches = lunches_for(order, seen, leans, guess)
  findings: Lines = if not lunches.is_empty() {
    [helpings(order, lunches)] + totals(lunches)
  } else if not guess.has_only_suspicions() {
    ["Nothing fits all of that."]
  } else {
    ["No lunch would move the seal like that. The simplest suspicions that fit:"]
      + simplest_suspicions(order, seen)
      + [`To allow for every lean that could fit, type "think any".`]
  }

  [""] + narration.wrapped(supposition(order, seen, leans, guess)) + findings
}

fn lunches_for(order: Order, seen: View, leans: Leans, guess: Guess) -> List<Lunch> {
  var lunches = if guess.others_may_lean {
    reckoning.lunches_that_may_fit(seen, leans)
  } else {
    reckoning.lunches_that_fit(seen, leans)
  }

  lunches.retain(
    lunch => guess.limits.all(
      limit => limit.least <= lunch[seat_of(order, limit.rival)] <= limit.most
    )
  )
  lunches
}

// In any round, plain `think any` counts the lunch that was really eaten.
pub proof fn any_includes_the_truth(
  order: Order,
  play: Round,
  seat: floe.Seat,
  lunch: Lunch,
  leans: Leans,
) {
  require every at in 0..5 {
    lunch[at] == play.view(at).bowls and leans[at] == play.view(at).lean
  }

  spec seen = play.view(seat)
  claim supposed_leans(order, seen, []) returns supposed
    and if lunches_for(order, seen, supposed, Guess { others_may_lean: true }) returns lunches {
      lunches.has(lunch)
    }

  if supposed_leans(order, seen, []) returns supposed {
    reckoning.truth_may_fit(seen, lunch, leans, supposed)
  }
}

fn seat_of(order: Order, rival: Rival) -> floe.Seat {
  order.find(:rival(rival)) else panic("everyone has a seat")
}

fn supposed_leans(order: Order, seen: View, suspicions: [Suspicion]) -> Leans {
  var leans: Leans = [none; ring_size]
  leans[seen.seat] = seen.lean
  for suspicion in suspicions {
    turn = suspected_turn(order, seen, suspicion)
    edit lean = leans[floe.speaker(turn)]
    lean = min(turn, lean else turn)
  }

  leans
}

fn suspected_turn(order: Order, seen: View, suspicion: Suspicion) -> Size {
  match suspicion {
    :rival(rival) => {
      first_turn = seat_of(order, rival)
      if first_turn >= seen.bids.size { fail Groundless.has_not_bid(rival) }
      first_turn
    }
    :bid(amount) => {
      turn =
        seen.bids.find_where(bid => bid.amount == amount) else fail Groundless.no_such_bid(amount)
      if floe.speaker(turn) == seen.seat { fail Groundless.no_such_bid(amount) }
      turn
    }
  }
}

// Returns the turns on which the rivals began these leans, in order.
fn rivals_turns(seen: View, leans: Leans) -> List<Size> {
  var turns = List<Size>()
  for seat, lean in leans {
    if seat != seen.seat and lean is some(turn) { turns.push(turn) }
  }

  turns.sorted()
}

// Offers a command for each way to explain the seal with as few leans as possible.
fn simplest_suspicions(order: Order, seen: View) -> Lines {
  fitting = reckoning.leans_that_fit(seen).map(leans => rivals_turns(seen, leans))
  fewest = fitting.map(turns => turns.size).min() else panic("the real leans always fit")
  fitting.filter(turns => turns.size == fewest).map(turns => {
    command = (["think"] + turns.map(turn => "{seen.bids[turn].amount}")).join(" ")
    names = turns.map(turn => "{narration.name(order[floe.speaker(turn)])}")
    "  {command}  ({if names.is_empty() { "no rival" } else { narration.listed(names) }} leaning)"
  })
}

fn supposition(order: Order, seen: View, leans: Leans, guess: Guess) -> Text {
  suspects = rivals_turns(seen, leans).map(turn => {
    "{narration.name(order[floe.speaker(turn)])} has leaned since bidding {seen.bids[turn].amount}"
  })

  var clauses = List<Text>()
  if not suspects.is_empty() { clauses.push(narration.listed(suspects)) }

  who = if suspects.is_empty() { "rival" } else { "other rival" }
  if guess.others_may_lean {
    clauses.push("each {who} may have leaned from any one of his bids, or not at all")
  } else if suspects.is_empty() or not guess.has_only_suspicions() {
    clauses.push("no {who} is leaning")
  }

  clauses += guess.limits.map(limit => limit_clause(limit))
  "Suppose that {clauses.join(", and that ")}."
}

fn limit_clause(limit: Limit) -> Text {
  from = if limit.least < limit.most { "{limit.least} to " } else { "" }
  "{limit.rival.title} ate {from}{narration.bowls(limit.most)}"
}

fn helpings(order: Order, lunches: [Lunch]) -> Text {
  require not lunches.is_empty()

  var parts = List<Text>()
  for seat, wrestler in order {
    counts = lunches.map(lunch => lunch[seat]).sorted()
    (least, most) = (counts[0], counts[counts.size - 1])
    parts.push("{narration.name(wrestler)} {least}{if most > least { "-{most}" } else { "" }}")
  }

  "  Bowls: {parts.join(", ")}"
}

// Shows how many of the lunches come to each total.
fn totals(lunches: [Lunch]) -> Lines {
  var amounts = "  Total:", ways = "  Ways: "
  for total in view.min_total..=view.max_total {
    count = lunches.count(lunch => lunch.sum() == total)
    if count == 0 { continue }
    amounts.add("{total}".pad_start(4))
    ways.add("{count}".pad_start(4))
  }

  [amounts, ways]
}
