// Looks back at the bidding: one rival's, so that his habit can be spotted, or one round's.
import ./floe { Seat, ring_size }
import ./game { Game, Order, Record }
import ./narration { Lines }
import ./stable { Gesture, Rival }
import ./view { Bid, Bowls, Lean, View }
import ./voices

pub fn rival_history(past: [Record], rival: Rival) -> Lines {
  var rows: Lines = []
  for index, record in past {
    for turn in 0..record.secrets.bids.size {
      if record.order[floe.speaker(turn)] == :rival(rival) {
        rows.push(rival_row(index + 1, record, turn))
      }
    }
  }

  if rows.is_empty() { return ["{rival.title} hasn't bid in a finished round yet."] }
  heading = rival_columns(["Round", "Ate", "Bid", "Believed", "Leaning", "Manner"])
  ["", "What you have seen of {rival.title}:", heading] + rows
}

fn rival_row(round_number: Int, record: Record, turn: Size) -> Text {
  secrets = record.secrets
  seat = floe.speaker(turn)
  manner = record.manners[turn]
  rival_columns([
    "{round_number}",
    "{secrets.bowls[seat]}",
    bid_cell(secrets.bids, turn),
    if manner.believed == true { "yes" } else { "no" },
    leaning_cell(secrets.leans[seat], turn),
    manner_cell(manner.gesture),
  ])
}

fn rival_columns(cells: [Text; 6]) -> Text {
  [round, ate, bid, believed, leaning, manner] = cells
  "  {round.pad_end(7)}{ate.pad_end(5)}{bid.pad_end(13)}{believed.pad_end(10)}{leaning.pad_end(9)}{manner}"
}

pub fn finished_round(number: Int, record: Record) -> Lines {
  // Each bid has its row, in the order made. It's true if the bowls reach it, without the leans.
  // The row is spelled out, so that this checks `round_row` too.
  spec bids = record.secrets.bids
  claim result.size == 3 + bids.size
  claim every turn, bid in bids {
    result[3 + turn] == round_columns([
      narration.name(record.order[turn % 5]),
      bid_cell(bids, turn),
      if record.secrets.bowls.sum() < bid.amount { "no" } else { "yes" },
      leaning_cell(record.secrets.leans[turn % 5], turn),
      narration.short_slide(bid.slide),
      manner_cell(record.manners[turn].gesture),
    ])
  }

  secrets = record.secrets
  helpings = hungriest_first(secrets.bowls)
    .map(seat => "{narration.name(record.order[seat])} {secrets.bowls[seat]}")
  rows = List.filled_by(secrets.bids.size, turn => {
    truth = if secrets.total() >= secrets.bids[turn].amount { "yes" } else { "no" }
    leaning = leaning_cell(secrets.leans[floe.speaker(turn)], turn)
    round_row(record.order, secrets.bids, turn, record.manners[turn].gesture, truth, leaning)
  })

  round_table("Round {number}, hungriest first: {helpings.join(", ")}.", rows)
}

// Shows the round that's being played, from the player's view. What's still secret is a "?".
pub fn round_so_far(number: Int, order: Order, seen: View, gestures: [Gesture?]) -> Lines {
  rows = List.filled_by(seen.bids.size, turn => {
    leaning = if floe.speaker(turn) == seen.seat { leaning_cell(seen.lean, turn) } else { "?" }
    round_row(order, seen.bids, turn, gestures[turn], truth: "?", leaning: leaning)
  })

  round_table(
    "Round {number} so far: you ate {seen.bowls}. The other bowls and leans are still secret.",
    rows,
  )
}

// Looking up the round that's being played gives away nothing that's hidden from the player.
pub proof fn keeps_secrets(one: Game, other: Game, number: Int) {
  require one.looks_like(other)

  claim round_so_far(number, one.order, one.your_view(), one.gestures())
    == round_so_far(number, other.order, other.your_view(), other.gestures())
}

fn hungriest_first(bowls: [Bowls; ring_size]) -> List<Seat> {
  // Everyone is listed once, and equal eaters stay in speaking order.
  claim result.size == 5 and every seat in 0..5 { result.has(seat) }
  claim every at in 1..5 {
    bowls[result[at - 1]] > bowls[result[at]]
      or (bowls[result[at - 1]] == bowls[result[at]] and result[at - 1] < result[at])
  }

  seats: [Seat; ring_size] = [0, 1, 2, 3, 4]
  seats.sorted_by(seat => (-bowls[seat], seat))
}

fn round_table(title: Text, rows: Lines) -> Lines {
  ["", title, round_columns(["Who", "Bid", "True", "Leaning", "Seal", "Manner"])] + rows
}

// The caller words the two cells that may still be secret.
fn round_row(
  order: Order,
  bids: [Bid],
  turn: Size,
  gesture: Gesture?,
  truth: Str,
  take leaning: Text,
) -> Text {
  round_columns([
    narration.name(order[floe.speaker(turn)]),
    bid_cell(bids, turn),
    truth,
    leaning,
    narration.short_slide(bids[turn].slide),
    manner_cell(gesture),
  ])
}

fn round_columns(cells: [Text; 6]) -> Text {
  [who, bid, truth, leaning, seal, manner] = cells
  "  {who.pad_end(7)}{bid.pad_end(13)}{truth.pad_end(6)}{leaning.pad_end(9)}{seal.pad_end(8)}{manner}"
}

fn bid_cell(bids: [Bid], turn: Size) -> Text {
  amount = bids[turn].amount
  step = if turn == 0 { "opening" } else { "up {amount - bids[turn - 1].amount}" }
  "{amount}, {step}"
}

fn leaning_cell(lean: Lean, turn: Size) -> Text {
  claim match lean {
    some(since) if since == turn => result == "began"
    some(since) if since < turn => result == "still"
    _ => result == "no"
  }

  if lean == turn { "began" } else if view.is_leaning(lean, turn) { "still" } else { "no" }
}

fn manner_cell(gesture: Gesture?) -> Text {
  if gesture is some(shown) { "{voices.gesture(shown)}" } else { "-" }
}
