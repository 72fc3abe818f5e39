import ./playing { all_answers, answer_of, type_lines, whole_game }
import ./stable

// Returns a session in which it's the player's turn in a round that has a bid.
fn at_your_turn(seed: Int) -> Session {
  var sitting = Session(seed)
  while sitting.stage != :your_turn or sitting.play.your_view().bids.is_empty() {
    _ = sitting.answer(if sitting.stage == :your_turn { "5" } else { "" })
  }

  sitting
}

// Plays to the end, and returns all that was said.
fn rest_of_game(take sitting: Session) -> Lines {
  var lines: Lines = []

  // Each pass finishes at least one round.
  for _ in 0..15 {
    lines += all_answers(type_lines(edit sitting, ["", "c", "25"]))
  }

  expect sitting.has_ended() and sitting.play.is_over()
  lines
}

test "a refused line is explained, and changes nothing" {
  var sitting = at_your_turn(1)
  (line, start) = each(
    ("5 lean", "The bid is already"),
    ("26", "Everyone ate from 1 to 5"),
    ("lean", "A lean goes with a bid"),
    ("think 25", "No rival has bid 25"),
    ("", "Type a number"),
    ("seconds, please", "Type a number"),
  )

  expect sitting.answer(line)[0].starts_with(start)
  expect rest_of_game(sitting) == rest_of_game(at_your_turn(1))
}

test "a refusal says the same in any game" (seed: Int) {
  var sitting = at_your_turn(seed)
  bids = sitting.play.your_view().bids
  last = bids[bids.size - 1].amount
  var unbid = 25
  while bids.any(bid => bid.amount == unbid) { unbid -= 1 }

  prompt = sitting.prompt()
  too_low: Text = if last == 25 {
    "The bid is already 25, and none is higher. Challenge it, or call the total."
  } else {
    "The bid is already {last}. Go higher, or challenge it."
  }

  for (line, advice) in [
    ("{last}", too_low),
    ("26", "Everyone ate from 1 to 5 bowls, so a bid is from 5 to 25."),
    ("think {unbid}", "No rival has bid {unbid} this round."),
    ("recall seal", "Your rivals are Genzo, Kumo, Botan and Tetsu."),
  ] {
    expect sitting.answer(line) == [advice] + prompt
  }

  expect sitting.answer("help") == ["", "{rules}"] + prompt
}

test "the prompt offers just the moves that are left" {
  var seen = view.View { seat: 1, bowls: 2, lean: none, bids: [] }
  expect turn_prompt(seen) == "> You ate 2. Open with a bid from 5 to 25."
  seen.bids.push(view.Bid { amount: 24, slide: 0 })
  expect turn_prompt(seen)
    == "> You ate 2. Bid 25 or more, challenge 24, exactly 5 to 25, or think."
  seen.lean = 1
  expect turn_prompt(seen).size <= 80
  seen.bids.push(view.Bid { amount: 25, slide: 0 })
  expect turn_prompt(seen)
    == "> You ate 2 (leaning). That leaves challenge 25, exactly 5 to 25, or think."
}

test "a challenge of any bid but the last is refused, and changes nothing" {
  last = each(5..=25)
  start = Session { play: game.after_bids([last]), stage: :your_turn }
  var sitting = copy start
  for named in 5..=25 {
    if named == last { continue }
    expect sitting.answer("challenge {named}")
      == ["You can only challenge the last bid, which is {last}."] + start.prompt()
  }

  expect rest_of_game(sitting) == rest_of_game(start)
}

test "after a bid of 25, every bid or lean is told that none is higher, even a leaner's" {
  sitting = Session {
    play: game.after_bids([5, 6, 7, 8, 25], each(false, true)),
    stage: :your_turn,
  }

  var lines: List<Text> = ["lean", "l"]
  for amount in 5..=25 { lines += ["{amount}", "{amount} lean", "b l {amount}"] }

  advice: Lines = ["The bid is already 25, and none is higher. Challenge it, or call the total."]
  for line in lines { expect answer_of(sitting, line) == advice + sitting.prompt() }
}

test "a move between rounds isn't played blind" {
  var sitting = Session(1)
  expect sitting.answer(each("12", "c", "challenge 15", "x 15"))
    == ["The round hasn't begun yet.", "", "> Press Enter for round 1."]
  expect rest_of_game(sitting) == rest_of_game(Session(1))
}

test "the boat comes after round 15, whether or not that takes a last towel" {
  // After 14 rounds, Genzo has two towels and the rest have one.
  losers = List.filled_by(14, at => stable.everyone[(at + 2) % 5])
  (amount, line, due) = each(
    (5, "x 15", "you 2, Genzo 2, Kumo 1, Botan 1, Tetsu 1. After 15 rounds, everyone still has"),
    (25, "x 14", "you 0, Genzo 2, Kumo 1, Botan 1, Tetsu 1. That was your last dry towel."),
    (25, "c", "you 1, Genzo 1, Kumo 1, Botan 1, Tetsu 1. After 15 rounds, everyone still has"),
    (5, "c", "you 0, Genzo 2, Kumo 1, Botan 1, Tetsu 1. That was your last dry towel."),
  )

  play = game.opened_by_genzo(game.after_losses(losers), amount)
  var sitting = Session { play, stage: :your_turn }
  text = sitting.answer(line).join(" ")
  expect text.contains("A fishing boat appears") and text.contains("Dry towels: {due}")
  expect sitting.has_ended() and not text.contains("Press Enter")
}

table Typed | line: Str {
  enter     | ""
  low_bid   | "9 lean"
  bid       | "14"
  lean      | "16 lean"
  top_bid   | "25"
  challenge | "c"
  call      | "x 15"
  think     | "think"
  suspect   | "think genzo tetsu"
  think_any | "think any"
  limits    | "think any genzo=1-4 kumo=2-5 botan=1-5 tetsu=1-4 tetsu=2-5"
  recall    | "recall botan"
  look_up   | "recall 1"
  help      | "help"
}

// Plays a game in which one of these lines is tried as each round begins.
fn game_trying(seed: Int, typed: [Typed]) -> List<playing.Exchange> {
  // The last two lines finish the round, whatever was tried.
  whole_game(seed, sitting => ["", typed[sitting.play.past.size % typed.size].line, "c", "25"])
}

test "whatever is typed, the game can be finished, and its lines fit a terminal" (
  seed: Int,
  typed: List<Typed>,
) {
  var sitting = Session(seed), lines = sitting.greeting()
  lines += all_answers(type_lines(edit sitting, typed.map(drawn => "{drawn.line}")))
  lines += rest_of_game(sitting)
  for line in lines.join("\n").lines() { expect line.size <= 80 }
}

// Returns the first number after this word in a prompt, or none if the word isn't there.
fn number_after(word: Str, prompt: Str) -> Int? {
  lowered = prompt.lower_ascii()
  first_number(try lowered.cut_text(word).1)
}

// Reads the moves off the prompt as a newcomer would, and checks that each is played as he types
// it.
fn check_offered_moves(sitting: Session) {
  prompt = sitting.prompt().join(" ")
  (lowest, named) = (number_after("bid", prompt), number_after("challenge", prompt))
  expect lowest is not none or named is not none
  if lowest is some(amount) {
    expect answer_of(sitting, "bid {amount}").has("You: \"At least {amount}.\"")
  }

  if named is some(amount) {
    answer = answer_of(sitting, "challenge {amount}")
    expect answer.any(line => line.ends_with("I doubt it was {amount}.\""))
    expect answer == answer_of(sitting, "challenge")
  }

  // A call is allowed just when a challenge is.
  expect prompt.contains("exactly") == (named is not none)
  if number_after("exactly", prompt) is some(least) {
    for total in [least, first_number(between(prompt, "exactly {least} to", ","))] {
      expect answer_of(sitting, "exactly {total}")[1].ends_with("exactly {total}.\"")
    }
  }
}

test "each move that the prompt offers is accepted, whatever the last bid is" {
  check_offered_moves(Session { play: game.after_bids([each(5..=25)]), stage: :your_turn })
}

test "each move that the prompt offers is accepted, all through a game" (
  seed: Int,
  typed: [Typed; 8],
) {
  set_time_limit(120s)
  for exchange in game_trying(seed, typed) {
    if exchange.before.stage == :your_turn { check_offered_moves(exchange.before) }
  }
}

// Each kind of move, with a line that's accepted if any of that kind is.
table Move  | line: Str {
  begin     | ""
  bid       | "25"
  lean      | "25 lean"
  challenge | "challenge"
  call      | "exactly 16"
}

// Returns the moves that a sentence of advice tells a newcomer to make. It knows every such
// sentence, so that new advice can't go unread.
fn moves_urged(sentence: Str) -> List<Move> {
  masked = sentence.trim_suffix(".").words().map(word => {
    is_name = stable.Rival.from_name(word.lower_ascii()) is not none
    if is_name or word.to_int() is not none { "_" } else { "{word}" }
  })

  match masked.join(" ") {
    `Press Enter to begin the round, or type "help"` => [:begin]
    `Type a number to bid, or "help"` | "It's your honor to open" | "Just bid" => [:bid]
    `Type a number to bid, "challenge", or "help"` => [:bid, :challenge]
    "Go higher, or challenge it" => [:bid, :challenge]
    `A lean goes with a bid: type the number and then "lean"` => [:bid, :lean]
    `Type "challenge" or "help"` | "You can only challenge the last bid, which is _" => [:challenge]
    "Challenge it, or call the total" => [:challenge, :call]
    `Name the total, as in "exactly 16"` => [:call]
    "The round hasn't begun yet" | "Nobody has bid yet" => []
    "The bid is already _" | "The bid is already 25, and none is higher" => []
    "You're already leaning, and will be until the round ends" => []
    "Everyone ate from _ to _ bowls, so a bid is from _ to _" => []
    "_ hasn't bid, so he can't be leaning" | "No rival has bid _ this round" => []
    `Give his bowls from _ to 5, as in "botan=4" or "botan=1-3"` => []
    "Your rivals are Genzo, Kumo, _ and _" => []
    `Name a rival or a round, as in "recall kumo" or "recall 2"` => []
    "There's been no such round" | "_ hasn't bid in a finished round yet" => []
    else => panic("say here which moves this advice urges: {sentence}")
  }
}

// Returns the answer to a line without the prompt, which has to be the same, or none if the game
// moves on.
fn reply_in_place(sitting: Session, line: Str) -> Lines? {
  var after = copy sitting
  answer = after.answer(line)
  if after.stage != sitting.stage or after.play.your_view() != sitting.play.your_view() {
    return none
  }

  expect answer.last_items(2) == sitting.prompt()
  answer[..answer.size - 2]
}

// Types each line at this prompt. If it gets advice, each move that's urged has to be accepted, and
// the advice has to fit a terminal, and be the same with other secrets.
fn check_advice(sitting: Session, lines: [Text], pick: u32) {
  refused = Move.all.filter(move => reply_in_place(sitting, move.line) is not none)
  seat = sitting.play.your_view().seat
  other = Session { ..sitting, play: game.lookalike(sitting.play, seat, pick) }
  for line in lines {
    reply = reply_in_place(sitting, line) else continue

    // The help, and what `think` and `recall` find, begin with a blank line. Advice doesn't.
    if reply[0] == "" { continue }
    sentences = reply.join(" ").split_text(". ").map(sentence => "{sentence}")
    expect sentences.filter(sentence => moves_urged(sentence).any(move => refused.has(move))) == []
    expect reply.all(advice => advice.size <= 80)
    expect reply_in_place(other, line) == reply
  }
}

const vocabulary: List<Text> = [
  "", "bid", "b", "lean", "l", "challenge", "c", "doubt", "it", "exactly", "x", "think", "recall",
  "help", "kumo", "kumo=9", "stew", "4", "5", "24", "25", "26",
]

const short_lines: List<Text> =
  vocabulary.flat_map(first => vocabulary.map(second => "{first} {second}"))

test "advice urges only moves that are accepted, before anyone has bid" {
  stage = each(Stage.before_round, Stage.your_turn)
  check_advice(Session { play: game.after_bids([]), stage }, short_lines, 0)
}

test "advice urges only moves that are accepted, whatever the last bid is" {
  play = game.after_bids([each(5..=25)])
  check_advice(Session { play, stage: :your_turn }, short_lines, 0)
}

test "a leaner's advice urges only moves that are accepted, whatever the last bid is" {
  play = game.after_bids([5, 6, 7, 8, each(9..=25)], true)
  check_advice(Session { play, stage: :your_turn }, short_lines, 0)
}

test "advice urges only moves that are accepted, all through a game" (
  seed: Int,
  typed: [Typed; 8],
  drawn: [[u8; 3]; 12],
  pick: u32,
) {
  set_time_limit(120s)
  lines =
    vocabulary + drawn.map(words => words.map(word => vocabulary[word % vocabulary.size]).join(" "))
  for exchange in game_trying(seed, typed) { check_advice(exchange.before, lines, pick) }
}

// Plays on as the session should, and returns the narration of just those events.
fn narrate_rivals(edit twin: Game) -> Lines {
  var lines: Lines = []
  while twin.speaker() != :you {
    match twin.play_rival() {
      :spoke(spoken) => lines += narration.bid(twin, spoken)
      :closed(record) => return lines + narrate_closing(twin, record)
    }
  }

  lines
}

fn narrate_closing(twin: Game, record: Record) -> Lines {
  lines = narration.closing(record, twin.past.size)
  if twin.is_over() { lines + narration.ending(twin) } else { lines }
}

type Step = Int where 0 <= it <= 3

// A step of 0 closes the round.
data Choice { step: Step, leans: Bool, closing: round.Closing }

// Makes a move in the twin game. Returns the line that makes it in a session, and its narration.
fn narrate_choice(edit twin: Game, stage: Stage, choice: Choice) -> (Text, Lines) {
  if stage == :before_round {
    return ("", narration.round_opening(twin) + narrate_rivals(edit twin))
  }

  seen = twin.your_view()
  amount = (seen.bids.last()?.amount else 9) + choice.step
  if not seen.bids.is_empty() and (choice.step == 0 or amount > 25) {
    (line, record): (Text, Record) = match choice.closing {
      :challenge => ("c", twin.challenge(none))
      :call(total) => ("x {total}", twin.call(total))
    }

    return (line, narrate_closing(twin, record))
  }

  leans = choice.leans and seen.lean is none
  spoken = twin.bid(amount, leans)
  note: Lines = if leans { ["", "You ease your weight outward."] } else { [] }
  told = note + narration.bid(twin, spoken)
  ("{amount}{if leans { " lean" } else { "" }}", told + narrate_rivals(edit twin))
}

// The narration and the prompt are proved to keep the secrets. This checks that the session adds
// nothing to them, and leaves nothing out.
test "a move is played as typed, and answered with just its narration and the prompt" (
  seed: Int,
  choices: [Choice; 8],
) {
  var twin = Game(seed), due = List<(Lines, Game)>()
  exchanges = whole_game(seed, sitting => {
    (line, told) = narrate_choice(edit twin, sitting.stage, choices[due.size % choices.size])
    due.push((told, twin))
    [line]
  })

  for at, exchange in exchanges {
    (told, play) = due[at]
    expect exchange.answer == told + exchange.after.prompt()
    expect exchange.after.play.past == play.past and exchange.after.has_ended() == play.is_over()
  }
}

// Leans with the lowest bid, and challenges on his next turn.
fn leaning_line(sitting: Session) -> Text {
  seen = sitting.play.your_view()
  match (sitting.stage, seen.lowest_bid()) {
    (:your_turn, some(lowest)) if seen.lean is none => "{lowest} lean"
    (:your_turn, _) => "challenge"
    else => ""
  }
}

test "a line that makes no move gets the same answer whatever is hidden" (seed: Int, pick: u32) {
  set_time_limit(120s)
  for exchange in whole_game(seed, sitting => [leaning_line(sitting)]) {
    sitting = exchange.before
    if sitting.play.past.size == 6 { break }

    seen = sitting.play.your_view()
    other = Session { ..sitting, play: game.lookalike(sitting.play, seen.seat, pick) }
    var lines: List<Text> = [
      "think",
      "think genzo",
      "think 13",
      "think any",
      "think any tetsu=2-3",
      "think kumo=1",
      "recall kumo",
      "recall {sitting.play.past.size}",
      "recall {sitting.play.past.size + 1}",
      "help",
      "stew",
      "26",
      "x",
      "x 26",
      "quit",
    ]
    if seen.bids.last() is some(last) {
      lines.push("{last.amount}")
    } else {
      lines += ["c", "x 15"]
    }

    for named in 4..=26 {
      if seen.bids.last()?.amount != named { lines.push("c {named}") }
    }

    if seen.lean is not none { lines.push("25 lean") }
    for line in lines { expect answer_of(sitting, line) == answer_of(other, line) }
  }
}

// The rest of this file checks the printed game against itself, as a suspicious player would. It
// calls none of the game's code but the session, and reads the records only to see that the text
// revealed the real secrets.

data Heard {
  who: Text,
  amount: Int,
  line: Text,
  report: Text,
  picture: Text,
  west: List<Text>,
  east: List<Text>,
}

fn between(text: Str, start: Str, end: Str) -> Str {
  (_, some(rest)) = text.cut_text(start) else panic("no {start} in {text}")
  rest.cut_text(end).0
}

fn first_number(text: Str) -> Int {
  numbers = text.split_in(ascii_set(" \".,?")).filter_map(word => word.to_int())
  numbers[0]
}

fn heard_bids(lines: [Text]) -> List<Heard> {
  var heard = List<Heard>()
  for at, report in lines {
    if not report.contains("The ring circles.") { continue }
    (line, picture) = (lines[at - 1], lines[at + 1])
    heard.push(Heard {
      who: line.cut(':').0.replace("You", "you"),
      amount: first_number(line),
      line,
      report,
      picture,
      west: picture.cut('[').0.split('+').map(name => "{name.trim()}"),
      east: between(picture, "]", "(").split('+').map(name => "{name.trim()}"),
    })
  }

  heard
}

fn title(wrestler: stable.Wrestler) -> Str {
  if wrestler is :rival(rival) { rival.title } else { "you" }
}

// Returns the names in the ring after a bid, as they're printed: two west, the keel and two east.
fn ring_after(order: [Text], turn: Size) -> List<Text> {
  [4, 0, 3, 1, 2].map(step => order[(turn + step) % 5])
}

// Checks that a tip's words and its picture both put everyone in his place, and the seal in his.
fn audit_tip(bid: Heard, ring: [Text], feet: Int) {
  expect bid.west == ring[..2]
    and bid.picture.ends_with("(keel: {ring[2]})")
    and bid.east == ring[3..]
  expect between(bid.picture, "[", "]").find('@') == 10 + feet
  if feet != 0 {
    heavier = if feet > 0 { bid.east } else { bid.west }
    expect bid.report.ends_with("toward {heavier.join(" and ")}.")
  }
}

// Checks that what follows the challenge or call is the truth: every bowl, place, lean and bluff.
fn audit_reveal(text: Str, record: Record) {
  prose = text.replace("\n", " ")
  order = record.order.map(wrestler => "{title(wrestler)}")
  secrets = record.secrets
  total = secrets.bowls.sum()
  helpings = List.filled_by(5, seat => "{order[seat]} {secrets.bowls[seat]}")
  expect prose.contains("Speaking order: {order.join(", ")}.")
  expect prose.contains("Out come the bowls: {helpings.join(" + ")} = {total}.")

  heard = heard_bids(text.lines().map(line => "{line}"))
  rows = text.lines().filter(line => line.contains(" | ")).map(row => row.words().list().join(" "))
  expect heard.size == secrets.bids.size and rows.size == 1 + secrets.bids.size
  expect rows[0] == "Bid | West | Keel | East | Seal"

  var weights = copy helpings, leans = List<Text>(), bluffs = List<Text>()
  for turn, bid in secrets.bids {
    who = order[turn % 5]
    expect heard[turn].who == who and heard[turn].amount == bid.amount
    audit_tip(heard[turn], ring_after(order, turn), bid.slide)

    if record.manners[turn].believed == false { bluffs.push("{who} at {bid.amount}") }
    if secrets.leans[turn % 5] == turn {
      leans.push("{who} from the bid of {bid.amount}")
      weights[turn % 5].add("+1")
    }

    ring = ring_after(weights, turn)
    seal = if bid.slide == 0 {
      "level"
    } else {
      "{bid.slide.abs()} {if bid.slide > 0 { "east" } else { "west" }}"
    }

    expect rows[1 + turn]
      == "{who} {bid.amount} | {ring[0]} {ring[1]} | {ring[2]} | {ring[3]} {ring[4]} | {seal}"
  }

  expect items_after(prose, "Leaning (+1): ") == leans
  expect items_after(prose, "with apologies: ") == bluffs
  expect prose.contains("Nobody leaned.") == leans.is_empty()
  expect prose.contains("believed every bid") == bluffs.is_empty()

  last = heard[heard.size - 1]
  closer = order[heard.size % 5]
  (subject, s) = if closer == "you" { ("You", "") } else { (closer[..], "s") }
  expect prose.contains("{subject} bow{s} to {last.who}.") == (secrets.closing == :challenge)
  expect prose.contains("{subject} call{s} the total.") == (secrets.closing is :call(_))
  if secrets.closing is :call(named) { expect heard_call(prose) == named }

  verdict = if total >= last.amount { "stands" } else { "was too high" }
  expect prose.contains("With {total} bowls eaten, the bid of {last.amount} {verdict}. ")
}

fn heard_call(prose: Str) -> Int? { number_after(" the total. ", prose) }

// Returns the items of a list such as "a, b and c.", or none of them if `start` isn't there.
fn items_after(prose: Str, start: Str) -> List<Text> {
  if not prose.contains(start) { return [] }
  between(prose, start, ".").replace(" and ", ",").split(',').map(item => "{item.trim()}")
}

// Who got wet in a round, and who won a towel.
data Outcome { loser: Text?, winner: Text? }

// Checks one round's text.
fn audit_round(text: Str) -> Outcome {
  prose = text.replace("\n", " ")
  bowls = Map.of(
    between(prose, "Out come the bowls: ", " = ").split('+').list(),
    helping => ("{helping.trim().cut(' ').0}", first_number(helping)),
  )
  expect bowls.get("you") == first_number(between(prose, "You secretly ate", "bowl"))

  heard = heard_bids(text.lines().map(line => "{line}"))
  bluffs = if prose.contains("apologies: ") { between(prose, "apologies: ", ".") } else { "" }
  var loads = copy bowls
  for turn, bid in heard {
    was_leaning = loads.get(bid.who) != bowls.get(bid.who)
    starts_lean = prose.contains("{bid.who} from the bid of {bid.amount}")
    if starts_lean { loads.increment(bid.who) }

    feet = bid.east.sum(name => loads.get(name) else panic("{name}"))
      - bid.west.sum(name => loads.get(name) else panic("{name}"))
    expect if feet == 0 {
      bid.report.contains("level")
    } else {
      first_number(bid.report) == feet.abs()
        and bid.report.contains(if feet > 0 { " east," } else { " west," })
    }

    is_modest = if turn == 0 { bid.amount <= 12 } else { bid.amount == heard[turn - 1].amount + 1 }
    is_bluff = bluffs.contains("{bid.who} at {bid.amount}")
    expect not (was_leaning and starts_lean)
    if bid.who == "Genzo" and not was_leaning { expect starts_lean == is_modest }
    expect bid.line.contains("hiccups") == (bid.who == "Kumo" and not is_bluff)
    expect bid.line.contains("belly") == (bid.who == "Botan" and bowls.get("Botan") is some(4 | 5))
    expect bid.line.contains("hums") == (bid.who == "Tetsu" and (was_leaning or starts_lean))
  }

  order = between(prose, "Speaking order: ", ".").split(',').map(name => "{name.trim()}")
  last = heard[heard.size - 1]
  (total, closer, call) = (bowls.values().sum(), order[heard.size % 5], heard_call(prose))
  outcome = if call is none {
    Outcome { loser: if total >= last.amount { closer } else { last.who }, winner: none }
  } else if call == total {
    Outcome { loser: if total >= last.amount { none } else { last.who }, winner: closer }
  } else {
    Outcome { loser: closer, winner: none }
  }

  audit_outcome(prose, call, outcome)
  outcome
}

// Checks what follows the verdict on the bid.
fn audit_outcome(prose: Str, call: Int?, outcome: Outcome) {
  var due = ""
  if call is some(named) {
    due.add(
      "The call of exactly {named} was {if outcome.winner is none { "wrong" } else { "right" }}. "
    )
  }

  if outcome.winner == "you" {
    due.add("Four wrestlers applaud, and you take a fresh towel. ")
  } else if outcome.winner is some(rival) {
    due.add("{rival} takes a fresh towel. \"{between(prose, `fresh towel. "`, `"`)}\" ")
  }

  due.add(
    if outcome.loser is some(loser) { "{loser.replace("you", "You")} " } else { "Nobody gets wet." }
  )
  expect between(prose, " bowls eaten, the bid of ", "> Press").cut_text(". ").1 is some(rest)
    and rest.starts_with(due)
  expect prose.contains("You bow from the water") == (outcome.loser == "you")
}

// Makes the lowest bid while that's under 17, with a lean on the first if `leans`. After that it
// challenges, calls the real total or calls 15, by turns, so that rounds end in every way.
fn steady_line(sitting: Session, leans: Bool) -> Text {
  if sitting.stage == :before_round { return "" }

  seen = sitting.play.your_view()
  if seen.lowest_bid() is some(lowest) and lowest < 17 {
    return "{lowest}{if leans and seen.lean is none { " lean" } else { "" }}"
  }

  match sitting.play.past.size % 3 {
    0 => "challenge"
    1 => "x {game.real_total(sitting.play)}"
    else => "x 15"
  }
}

test "the seal, the habits and the towels agree with what's revealed" (seed: Int, leans: Bool) {
  exchanges = whole_game(seed, sitting => [steady_line(sitting, leans)])
  records = exchanges[exchanges.size - 1].after.play.past
  lines = all_answers(exchanges)
  transcript = lines.join("\n")
  rounds = transcript.split_text("--- Round").list()[1..].map(text => "{text}")
  expect rounds.size == records.size
  for number, text in rounds { audit_reveal(text, records[number]) }

  outcomes = rounds.map(text => audit_round(text))
  counts = ["you", "Genzo", "Kumo", "Botan", "Tetsu"].map(name => {
    won = outcomes.count(outcome => outcome.winner == name)
    "{name} {4 + won - outcomes.count(outcome => outcome.loser == name)}"
  })

  expect lines.has("Dry towels: {counts.join(", ")}.")
}

// Returns the rows that `recall` owes for a round, from its bidding and any reveal, as they were
// printed. `your_lean` is the bid with which the player began to lean.
fn rows_due(text: Str, your_lean: Int?) -> List<Text> {
  prose = text.replace("\n", " ")
  total = number_after(" = ", prose)
  heard = heard_bids(text.lines().map(line => "{line}"))
  var rows = List<Text>(), leaners = Set<Text>()
  for turn, bid in heard {
    step = if turn == 0 { "opening" } else { "up {bid.amount - heard[turn - 1].amount}" }
    truth = match total {
      none => "?"
      some(eaten) => if eaten < bid.amount { "no" } else { "yes" }
    }

    began = your_lean == bid.amount or prose.contains("{bid.who} from the bid of {bid.amount}")
    leaning = if total is none and bid.who != "you" {
      "?"
    } else if began {
      "began"
    } else if leaners.has(bid.who) {
      "still"
    } else {
      "no"
    }

    if began { leaners.add(bid.who) }
    side = if bid.report.contains(" east,") { "east" } else { "west" }
    seal = if bid.report.contains("level") { "level" } else { "{first_number(bid.report)} {side}" }
    manner = if bid.line.ends_with("\"") { "-" } else { between(bid.line, "\" ", "\n") }
    rows.push("{bid.who} {bid.amount}, {step} {truth} {leaning} {seal} {manner}")
  }

  rows
}

fn title_due(number: Int, text: Str) -> Text {
  if not text.contains("Out come the bowls: ") {
    bowls = first_number(between(text, "You secretly ate", "bowl"))
    return "Round {number} so far: you ate {bowls}. The other bowls and leans are still secret."
  }

  helpings = between(text, "Out come the bowls: ", " = ").split_text(" + ").list()
  ranked = [5, 4, 3, 2, 1].flat_map(bowls => helpings.filter(one => first_number(one) == bowls))
  "Round {number}, hungriest first: {ranked.join(", ")}."
}

// A round as it has been printed so far, and the bid with which the player began to lean.
data Told { text: Text = "", your_lean: Int? = none }

test "at every prompt, each round is recalled as it was told, and asking costs nothing" (
  seed: Int,
  leans: Bool,
) {
  set_time_limit(120s)

  // The game is played without asking, and then again with every round recalled at every prompt.
  var sitting = Session(seed), rounds = List<Told>()
  for exchange in whole_game(seed, incurious => [steady_line(incurious, leans)]) {
    prompt = sitting.prompt()
    for index, told in rounds {
      answer = sitting.answer("recall {index + 1}")
      expect answer[..2] == ["", title_due(index + 1, told.text)] and answer.last_items(2) == prompt
      expect answer[3..answer.size - 2].map(row => row.words().list().join(" "))
        == rows_due(told.text, told.your_lean)
      expect answer.all(line => line.size <= 80)
    }

    expect sitting.answer("recall {rounds.size + 1}") == ["There's been no such round."] + prompt

    expect sitting.answer(exchange.line) == exchange.answer

    if exchange.line == "" { rounds.push(Told {}) }
    edit current = rounds[rounds.size - 1]
    if exchange.line.ends_with(" lean") { current.your_lean = first_number(exchange.line) }
    current.text.add("{exchange.answer.join("\n")}\n")
  }

  expect sitting.has_ended()
}
