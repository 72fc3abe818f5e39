// Looks back at the bidding: one rival's, so that his habit can be spotted, or one round's.
import ./floe { Seat, ring_size }
import ./game { Order, Record }
import ./narration { Lines }
import ./stable { Gesture, Rival }
import ./view { Bid, Bowls, Lean, View }
import ./voices

pub fn recall(past: [Record], rival: Rival) -> Lines {
  var rows: Lines = []
  for index, record in past {
    for turn in 0..record.secrets.bids.size {
      if record.order[floe.speaker(turn)] == :rival(rival) {
        rows.push(row(index + 1, record, turn))
      }
    }
  }

  if rows.is_empty() { return ["{rival.title} hasn't bid in a finished round yet."] }
  heading = columns(["Round", "Ate", "Bid", "Believed", "Leaning", "Manner"])
  ["", "What you have seen of {rival.title}:", heading] + rows
}

fn row(round_number: Int, record: Record, turn: Size) -> Text {
  secrets = record.secrets
  seat = floe.speaker(turn)
  manner = record.manners[turn]
  columns([
    "{round_number}",
    "{secrets.bowls[seat]}",
    bid_cell(secrets.bids, turn),
    if manner.believed == true { "yes" } else { "no" },
    leaning_cell(secrets.leans[seat], turn),
    manner_cell(manner.gesture),
  ])
}

fn columns(cells: [Text; 6]) -> Text {
  [round, ate, bid, believed, leaning, manner] = cells
  "  {round.pad_end(7)}{ate.pad_end(5)}{bid.pad_end(13)}{believed.pad_end(10)}{leaning.pad_end(9)}{manner}"
}

pub fn finished_round(number: Int, record: Record) -> Lines {
  secrets = record.secrets
  helpings = hungriest_first(secrets.bowls)
    .map(seat => "{narration.name(record.order[seat])} {secrets.bowls[seat]}")
  rows = List.filled_by(secrets.bids.size, turn => {
    seat = floe.speaker(turn)
    round_columns([
      narration.name(record.order[seat]),
      bid_cell(secrets.bids, turn),
      if secrets.total() >= secrets.bids[turn].amount { "yes" } else { "no" },
      leaning_cell(secrets.leans[seat], turn),
      narration.short_slide(secrets.bids[turn].slide),
      manner_cell(record.manners[turn].gesture),
    ])
  })

  round_table("Round {number}, hungriest first: {helpings.join(", ")}.", rows)
}

// Shows the round that's being played, from the player's view. What's still secret is a "?".
pub fn round_so_far(number: Int, order: Order, seen: View, gestures: [Gesture?]) -> Lines {
  rows = List.filled_by(seen.bids.size, turn => {
    seat = floe.speaker(turn)
    round_columns([
      narration.name(order[seat]),
      bid_cell(seen.bids, turn),
      "?",
      if seat == seen.seat { leaning_cell(seen.lean, turn) } else { "?" },
      narration.short_slide(seen.bids[turn].slide),
      manner_cell(gestures[turn]),
    ])
  })

  round_table(
    "Round {number} so far: you ate {seen.bowls}. The other bowls and leans are still secret.",
    rows,
  )
}

// Equal eaters stay in speaking order.
fn hungriest_first(bowls: [Bowls; ring_size]) -> List<Seat> {
  seats: [Seat; ring_size] = [0, 1, 2, 3, 4]
  seats.sorted_by(seat => (-bowls[seat], seat))
}

fn round_table(title: Text, rows: Lines) -> Lines {
  ["", title, round_columns(["Who", "Bid", "True", "Leaning", "Seal", "Manner"])] + rows
}

fn round_columns(cells: [Text; 6]) -> Text {
  [who, bid, truth, leaning, seal, manner] = cells
  "  {who.pad_end(7)}{bid.pad_end(13)}{truth.pad_end(6)}{leaning.pad_end(9)}{seal.pad_end(8)}{manner}"
}

fn bid_cell(bids: [Bid], turn: Size) -> Text {
  amount = bids[turn].amount
  step = if turn == 0 { "opening" } else { "up {amount - bids[turn - 1].amount}" }
  "{amount}, {step}"
}

fn leaning_cell(lean: Lean, turn: Size) -> Text {
  if lean == turn { "began" } else if view.is_leaning(lean, turn) { "still" } else { "no" }
}

fn manner_cell(gesture: Gesture?) -> Text {
  if gesture is some(shown) { "{voices.gesture(shown)}" } else { "-" }
}
