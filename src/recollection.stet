// Lists a rival's bids from finished rounds, so that his habit can be spotted.
import ./floe
import ./game { Record }
import ./narration { Lines }
import ./stable { Rival }
import ./view
import ./voices

pub fn recall(past: [Record], rival: Rival) -> Lines {
  var rows: Lines = []
  for index, record in past {
    for turn in 0..record.secrets.bids.size {
      if record.order[floe.speaker(turn)] == :rival(rival) {
        rows.push(row(index + 1, record, turn))
      }
    }
  }

  if rows.is_empty() { return ["{rival.title} hasn't bid in a finished round yet."] }
  heading = columns(["Round", "Ate", "Bid", "Believed", "Leaning", "Manner"])
  ["", "What you have seen of {rival.title}:", heading] + rows
}

fn row(round_number: Int, record: Record, turn: Size) -> Text {
  secrets = record.secrets
  seat = floe.speaker(turn)
  amount = secrets.bids[turn].amount
  step = if turn == 0 { "opening" } else { "up {amount - secrets.bids[turn - 1].amount}" }
  manner = record.manners[turn]
  lean = secrets.leans[seat]
  columns([
    "{round_number}",
    "{secrets.bowls[seat]}",
    "{amount}, {step}",
    if manner.believed == true { "yes" } else { "no" },
    if lean == turn { "began" } else if view.is_leaning(lean, turn) { "still" } else { "no" },
    if manner.gesture is some(gesture) { "{voices.gesture(gesture)}" } else { "-" },
  ])
}

fn columns(cells: [Text; 6]) -> Text {
  [round, ate, bid, believed, leaning, manner] = cells
  "  {round.pad_end(7)}{ate.pad_end(5)}{bid.pad_end(13)}{believed.pad_end(10)}{leaning.pad_end(9)}{manner}"
}
