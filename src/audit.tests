// Checks the printed game against itself, as a suspicious player would. What's due is worked out
// here, with none of the game's code, and has to stay that way. The lines to type come from
// `steady_line`, which does look inside the game. The records are read only to see that the text
// revealed the real secrets.
import ./game { Record }
import ./playing { all_answers, whole_game }
import ./reading { between, first_number, number_after }
import ./session { Session, game_of, prompt_of, steady_line }
import ./stable

// --- Reading a round's text ---

data Heard {
  who: Text,
  amount: Int,
  line: Text,
  report: Text,
  picture: Text,
  west: List<Text>,
  east: List<Text>,
}

fn heard_bids(lines: [Text]) -> List<Heard> {
  var heard = List<Heard>()
  for at, report in lines {
    if not report.contains("The ring circles.") { continue }
    (line, picture) = (lines[at - 1], lines[at + 1])
    heard.push(Heard {
      who: line.cut(':').0.replace("You", "you"),
      amount: first_number(line),
      line,
      report,
      picture,
      west: picture.cut('[').0.split('+').map(name => "{name.trim()}"),
      east: between(picture, "]", "(").split('+').map(name => "{name.trim()}"),
    })
  }

  heard
}

fn heard_call(prose: Str) -> Int? { number_after(" the total. ", prose) }

// Returns the items of a list such as "a, b and c.", or none of them if `start` isn't there.
fn items_after(prose: Str, start: Str) -> List<Text> {
  if not prose.contains(start) { return [] }
  between(prose, start, ".").replace(" and ", ",").split(',').map(item => "{item.trim()}")
}

// --- The bidding, the reveal and the towels ---

fn title(wrestler: stable.Wrestler) -> Str {
  if wrestler is :rival(rival) { rival.title } else { "you" }
}

// Returns the names in the ring after a bid, as they're printed: two west, the keel and two east.
fn ring_after(order: [Text], turn: Size) -> List<Text> {
  [4, 0, 3, 1, 2].map(step => order[(turn + step) % 5])
}

// Checks that a tip's words and its picture both put everyone in his place, and the seal in his.
fn audit_tip(bid: Heard, ring: [Text], feet: Int) {
  expect bid.west == ring[..2]
    and bid.picture.ends_with("(keel: {ring[2]})")
    and bid.east == ring[3..]
  expect between(bid.picture, "[", "]").find('@') == 10 + feet
  if feet != 0 {
    heavier = if feet > 0 { bid.east } else { bid.west }
    expect bid.report.ends_with("toward {heavier.join(" and ")}.")
  }
}

// Checks that what follows the challenge or call is the truth: every bowl, place, lean and bluff.
fn audit_reveal(text: Str, record: Record) {
  prose = text.replace("\n", " ")
  order = record.order.map(wrestler => "{title(wrestler)}")
  secrets = record.secrets
  total = secrets.bowls.sum()
  helpings = List.filled_by(5, seat => "{order[seat]} {secrets.bowls[seat]}")
  expect prose.contains("Speaking order: {order.join(", ")}.")
  expect prose.contains("Out come the bowls: {helpings.join(" + ")} = {total}.")

  heard = heard_bids(text.lines().map(line => "{line}"))
  rows = text.lines().filter(line => line.contains(" | ")).map(row => row.words().list().join(" "))
  expect heard.size == secrets.bids.size and rows.size == 1 + secrets.bids.size
  expect rows[0] == "Bid | West | Keel | East | Seal"

  var weights = copy helpings, leans = List<Text>(), bluffs = List<Text>()
  for turn, bid in secrets.bids {
    who = order[turn % 5]
    expect heard[turn].who == who and heard[turn].amount == bid.amount
    audit_tip(heard[turn], ring_after(order, turn), bid.slide)

    if record.manners[turn].believed == false { bluffs.push("{who} at {bid.amount}") }
    if secrets.leans[turn % 5] == turn {
      leans.push("{who} from the bid of {bid.amount}")
      weights[turn % 5].add("+1")
    }

    ring = ring_after(weights, turn)
    seal = if bid.slide == 0 {
      "level"
    } else {
      "{bid.slide.abs()} {if bid.slide > 0 { "east" } else { "west" }}"
    }

    expect rows[1 + turn]
      == "{who} {bid.amount} | {ring[0]} {ring[1]} | {ring[2]} | {ring[3]} {ring[4]} | {seal}"
  }

  expect items_after(prose, "Leaning (+1): ") == leans
  expect items_after(prose, "with apologies: ") == bluffs
  expect prose.contains("Nobody leaned.") == leans.is_empty()
  expect prose.contains("believed every bid") == bluffs.is_empty()

  last = heard[heard.size - 1]
  closer = order[heard.size % 5]
  (subject, s) = if closer == "you" { ("You", "") } else { (closer[..], "s") }
  expect prose.contains("{subject} bow{s} to {last.who}.") == (secrets.closing == :challenge)
  expect prose.contains("{subject} call{s} the total.") == (secrets.closing is :call(_))
  if secrets.closing is :call(named) { expect heard_call(prose) == named }

  verdict = if total >= last.amount { "stands" } else { "was too high" }
  expect prose.contains("With {total} bowls eaten, the bid of {last.amount} {verdict}. ")
}

// Who got wet in a round, and who won a towel.
data Outcome { loser: Text?, winner: Text? }

// Checks one round's text.
fn audit_round(text: Str) -> Outcome {
  prose = text.replace("\n", " ")
  bowls = Map.of(
    between(prose, "Out come the bowls: ", " = ").split('+').list(),
    helping => ("{helping.trim().cut(' ').0}", first_number(helping)),
  )
  expect bowls.get("you") == first_number(between(prose, "You secretly ate", "bowl"))

  heard = heard_bids(text.lines().map(line => "{line}"))
  bluffs = if prose.contains("apologies: ") { between(prose, "apologies: ", ".") } else { "" }
  var loads = copy bowls
  for turn, bid in heard {
    was_leaning = loads.get(bid.who) != bowls.get(bid.who)
    starts_lean = prose.contains("{bid.who} from the bid of {bid.amount}")
    if starts_lean { loads.increment(bid.who) }

    feet = bid.east.sum(name => loads.get(name) else panic("{name}"))
      - bid.west.sum(name => loads.get(name) else panic("{name}"))
    expect if feet == 0 {
      bid.report.contains("level")
    } else {
      first_number(bid.report) == feet.abs()
        and bid.report.contains(if feet > 0 { " east," } else { " west," })
    }

    is_modest = if turn == 0 { bid.amount <= 12 } else { bid.amount == heard[turn - 1].amount + 1 }
    is_bluff = bluffs.contains("{bid.who} at {bid.amount}")
    expect not (was_leaning and starts_lean)
    if bid.who == "Genzo" and not was_leaning { expect starts_lean == is_modest }
    expect bid.line.contains("hiccups") == (bid.who == "Kumo" and not is_bluff)
    expect bid.line.contains("belly") == (bid.who == "Botan" and bowls.get("Botan") is some(4 | 5))
    expect bid.line.contains("hums") == (bid.who == "Tetsu" and (was_leaning or starts_lean))
  }

  order = between(prose, "Speaking order: ", ".").split(',').map(name => "{name.trim()}")
  last = heard[heard.size - 1]
  (total, closer, call) = (bowls.values().sum(), order[heard.size % 5], heard_call(prose))
  outcome = if call is none {
    Outcome { loser: if total >= last.amount { closer } else { last.who }, winner: none }
  } else if call == total {
    Outcome { loser: if total >= last.amount { none } else { last.who }, winner: closer }
  } else {
    Outcome { loser: closer, winner: none }
  }

  audit_outcome(prose, call, outcome)
  outcome
}

// Checks what follows the verdict on the bid.
fn audit_outcome(prose: Str, call: Int?, outcome: Outcome) {
  var due = ""
  if call is some(named) {
    due.add(
      "The call of exactly {named} was {if outcome.winner is none { "wrong" } else { "right" }}. "
    )
  }

  if outcome.winner == "you" {
    due.add("Four wrestlers applaud, and you take a fresh towel. ")
  } else if outcome.winner is some(rival) {
    due.add("{rival} takes a fresh towel. \"{between(prose, `fresh towel. "`, `"`)}\" ")
  }

  due.add(
    if outcome.loser is some(loser) { "{loser.replace("you", "You")} " } else { "Nobody gets wet." }
  )
  expect between(prose, " bowls eaten, the bid of ", "> Press").cut_text(". ").1 is some(rest)
    and rest.starts_with(due)
  expect prose.contains("You bow from the water") == (outcome.loser == "you")
}

test "the seal, the habits and the towels agree with what's revealed" (seed: Int, leans: Bool) {
  exchanges = whole_game(seed, sitting => [steady_line(sitting, leans)])
  records = game_of(exchanges[exchanges.size - 1].after).past
  lines = all_answers(exchanges)
  transcript = lines.join("\n")
  rounds = transcript.split_text("--- Round").list()[1..].map(text => "{text}")
  expect rounds.size == records.size
  for number, text in rounds { audit_reveal(text, records[number]) }

  outcomes = rounds.map(text => audit_round(text))
  counts = ["you", "Genzo", "Kumo", "Botan", "Tetsu"].map(name => {
    won = outcomes.count(outcome => outcome.winner == name)
    "{name} {4 + won - outcomes.count(outcome => outcome.loser == name)}"
  })

  expect lines.has("Dry towels: {counts.join(", ")}.")
}

// --- Recalling a round ---

// Returns the rows that `recall` owes for a round, from its bidding and any reveal, as they were
// printed. `your_lean` is the bid with which the player began to lean.
fn rows_due(text: Str, your_lean: Int?) -> List<Text> {
  prose = text.replace("\n", " ")
  total = number_after(" = ", prose)
  heard = heard_bids(text.lines().map(line => "{line}"))
  var rows = List<Text>(), leaners = Set<Text>()
  for turn, bid in heard {
    step = if turn == 0 { "opening" } else { "up {bid.amount - heard[turn - 1].amount}" }
    truth = match total {
      none => "?"
      some(eaten) => if eaten < bid.amount { "no" } else { "yes" }
    }

    began = your_lean == bid.amount or prose.contains("{bid.who} from the bid of {bid.amount}")
    leaning = if total is none and bid.who != "you" {
      "?"
    } else if began {
      "began"
    } else if leaners.has(bid.who) {
      "still"
    } else {
      "no"
    }

    if began { leaners.add(bid.who) }
    side = if bid.report.contains(" east,") { "east" } else { "west" }
    seal = if bid.report.contains("level") { "level" } else { "{first_number(bid.report)} {side}" }
    manner = if bid.line.ends_with("\"") { "-" } else { between(bid.line, "\" ", "\n") }
    rows.push("{bid.who} {bid.amount}, {step} {truth} {leaning} {seal} {manner}")
  }

  rows
}

fn title_due(number: Int, text: Str) -> Text {
  if not text.contains("Out come the bowls: ") {
    bowls = first_number(between(text, "You secretly ate", "bowl"))
    return "Round {number} so far: you ate {bowls}. The other bowls and leans are still secret."
  }

  helpings = between(text, "Out come the bowls: ", " = ").split_text(" + ").list()
  ranked = [5, 4, 3, 2, 1].flat_map(bowls => helpings.filter(one => first_number(one) == bowls))
  "Round {number}, hungriest first: {ranked.join(", ")}."
}

// A round as it has been printed so far, and the bid with which the player began to lean.
data Told { text: Text = "", your_lean: Int? = none }

test "at every prompt, each round is recalled as it was told, and asking costs nothing" (
  seed: Int,
  leans: Bool,
) {
  set_time_limit(120s)

  // The game is played without asking, and then again with every round recalled at every prompt.
  var sitting = Session(seed), rounds = List<Told>()
  for exchange in whole_game(seed, incurious => [steady_line(incurious, leans)]) {
    prompt = prompt_of(sitting)
    for index, told in rounds {
      answer = sitting.answer("recall {index + 1}")
      expect answer[..2] == ["", title_due(index + 1, told.text)] and answer.last_items(2) == prompt
      expect answer[3..answer.size - 2].map(row => row.words().list().join(" "))
        == rows_due(told.text, told.your_lean)
      expect answer.all(line => line.size <= 80)
    }

    expect sitting.answer("recall {rounds.size + 1}") == ["There's been no such round."] + prompt

    expect sitting.answer(exchange.line) == exchange.answer

    if exchange.line == "" { rounds.push(Told {}) }
    edit current = rounds[rounds.size - 1]
    if exchange.line.ends_with(" lean") { current.your_lean = first_number(exchange.line) }
    current.text.add("{exchange.answer.join("\n")}\n")
  }

  expect sitting.has_ended()
}
