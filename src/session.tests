// Tests the conversation: what a line does to the game, and what its answer is made of.
import ./playing { all_answers, answer_of, type_lines, whole_game }
import ./stable

// --- Fixtures, which other test files use too. They're here to reach inside a Session. ---

// Returns a session at the player's turn in this game, or else at the pause before its round.
pub fn session_at(take play: Game, has_begun: Bool = true) -> Session {
  Session { play, stage: if has_begun { :your_turn } else { :before_round } }
}

// Returns the session with other secrets that look the same to the player. `pick` chooses which.
pub fn with_other_secrets(sitting: Session, pick: u32) -> Session {
  Session { ..sitting, play: game.lookalike(sitting.play, sitting.play.your_view().seat, pick) }
}

pub fn game_of(sitting: Session) -> Game { sitting.play }
pub fn prompt_of(sitting: Session) -> Lines { sitting.prompt() }
pub fn is_your_turn(sitting: Session) -> Bool { sitting.stage == :your_turn }

pub fn has_moved_on(before: Session, after: Session) -> Bool {
  after.stage != before.stage or after.play.your_view() != before.play.your_view()
}

pub table Typed | line: Str {
  enter         | ""
  low_bid       | "9 lean"
  bid           | "14"
  lean          | "16 lean"
  top_bid       | "25"
  challenge     | "c"
  call          | "x 15"
  think         | "think"
  suspect       | "think genzo tetsu"
  think_any     | "think any"
  limits        | "think any genzo=1-4 kumo=2-5 botan=1-5 tetsu=1-4 tetsu=2-5"
  recall        | "recall botan"
  look_up       | "recall 1"
  help          | "help"
}

// Plays a game in which one of these lines is tried as each round begins.
pub fn game_trying(seed: Int, typed: [Typed]) -> List<playing.Exchange> {
  // The last two lines finish the round, whatever was tried.
  whole_game(seed, sitting => ["", typed[sitting.play.past.size % typed.size].line, "c", "25"])
}

// Makes the lowest bid while that's under 17, with a lean on the first if `leans`. After that it
// challenges, calls the real total or calls 15, by turns, so that rounds end in every way.
pub fn steady_line(sitting: Session, leans: Bool) -> Text {
  if sitting.stage == :before_round { return "" }

  seen = sitting.play.your_view()
  if seen.lowest_bid() is some(lowest) and lowest < 17 {
    return "{lowest}{if leans and seen.lean is none { " lean" } else { "" }}"
  }

  match sitting.play.past.size % 3 {
    0 => "challenge"
    1 => "x {game.real_total(sitting.play)}"
    else => "x 15"
  }
}

// --- Refused lines ---

// Returns a session in which it's the player's turn in a round that has a bid.
fn at_your_turn(seed: Int) -> Session {
  var sitting = Session(seed)
  while sitting.stage != :your_turn or sitting.play.your_view().bids.is_empty() {
    _ = sitting.answer(if sitting.stage == :your_turn { "5" } else { "" })
  }

  sitting
}

// Plays to the end, and returns all that was said.
fn rest_of_game(take sitting: Session) -> Lines {
  var lines: Lines = []

  // Each pass finishes at least one round.
  for _ in 0..15 {
    lines += all_answers(type_lines(edit sitting, ["", "c", "25"]))
  }

  expect sitting.has_ended() and sitting.play.is_over()
  lines
}

test "a refused line is explained, and changes nothing" {
  var sitting = at_your_turn(1)
  (line, start) = each(
    ("5 lean", "The bid is already"),
    ("26", "Everyone ate from 1 to 5"),
    ("lean", "A lean goes with a bid"),
    ("think 25", "No rival has bid 25"),
    ("", "Type a number"),
    ("seconds, please", "Type a number"),
  )

  expect sitting.answer(line)[0].starts_with(start)
  expect rest_of_game(sitting) == rest_of_game(at_your_turn(1))
}

test "a refusal says the same in any game" (seed: Int) {
  var sitting = at_your_turn(seed)
  bids = sitting.play.your_view().bids
  last = bids[bids.size - 1].amount
  var unbid = 25
  while bids.any(bid => bid.amount == unbid) { unbid -= 1 }

  prompt = sitting.prompt()
  too_low: Text = if last == 25 {
    "The bid is already 25, and none is higher. Challenge it, or call the total."
  } else {
    "The bid is already {last}. Go higher, or challenge it."
  }

  for (line, reply) in [
    ("{last}", too_low),
    ("26", "Everyone ate from 1 to 5 bowls, so a bid is from 5 to 25."),
    ("think {unbid}", "No rival has bid {unbid} this round."),
    ("recall seal", "Your rivals are Genzo, Kumo, Botan and Tetsu."),
  ] {
    expect sitting.answer(line) == [reply] + prompt
  }

  expect sitting.answer("help") == ["", "{help.rules}"] + prompt
}

test "a challenge of any bid but the last is refused, and changes nothing" {
  last = each(5..=25)
  start = session_at(game.after_bids([last]))
  var sitting = copy start
  for named in 5..=25 {
    if named == last { continue }
    expect sitting.answer("challenge {named}")
      == ["You can only challenge the last bid, which is {last}."] + start.prompt()
  }

  expect rest_of_game(sitting) == rest_of_game(start)
}

test "a move between rounds isn't played blind" {
  var sitting = Session(1)
  expect sitting.answer(each("12", "c", "challenge 15", "x 15"))
    == ["The round hasn't begun yet.", "", "> Press Enter for round 1."]
  expect rest_of_game(sitting) == rest_of_game(Session(1))
}

// --- From the prompt to the end ---

test "the prompt offers just the moves that are left" {
  var seen = view.View { seat: 1, bowls: 2, lean: none, bids: [] }
  expect turn_prompt(seen) == "> You ate 2. Open with a bid from 5 to 25."
  seen.bids.push(view.Bid { amount: 24, slide: 0 })
  expect turn_prompt(seen)
    == "> You ate 2. Bid 25 or more, challenge 24, exactly 5 to 25, or think."
  seen.lean = 1
  expect turn_prompt(seen).size <= 80
  seen.bids.push(view.Bid { amount: 25, slide: 0 })
  expect turn_prompt(seen)
    == "> You ate 2 (leaning). That leaves challenge 25, exactly 5 to 25, or think."
}

test "the boat comes after round 15, whether or not that takes a last towel" {
  // After 14 rounds, Genzo has two towels and the rest have one.
  losers = List.filled_by(14, at => stable.everyone[(at + 2) % 5])
  (amount, line, due) = each(
    (5, "x 15", "you 2, Genzo 2, Kumo 1, Botan 1, Tetsu 1. After 15 rounds, everyone still has"),
    (25, "x 14", "you 0, Genzo 2, Kumo 1, Botan 1, Tetsu 1. That was your last dry towel."),
    (25, "c", "you 1, Genzo 1, Kumo 1, Botan 1, Tetsu 1. After 15 rounds, everyone still has"),
    (5, "c", "you 0, Genzo 2, Kumo 1, Botan 1, Tetsu 1. That was your last dry towel."),
  )

  play = game.opened_by_genzo(game.after_losses(losers), amount)
  var sitting = session_at(play)
  text = sitting.answer(line).join(" ")
  expect text.contains("A fishing boat appears") and text.contains("Dry towels: {due}")
  expect sitting.has_ended() and not text.contains("Press Enter")
}

test "whatever is typed, the game can be finished, and its lines fit a terminal" (
  seed: Int,
  typed: List<Typed>,
) {
  var sitting = Session(seed), lines = sitting.greeting()
  lines += all_answers(type_lines(edit sitting, typed.map(drawn => "{drawn.line}")))
  lines += rest_of_game(sitting)
  for line in lines.join("\n").lines() { expect line.size <= 80 }
}

// --- Nothing leaks ---

// Plays on as the session should, and returns the narration of just those events.
fn narrate_rivals(edit twin: Game) -> Lines {
  var lines: Lines = []
  while twin.speaker() != :you {
    match twin.play_rival() {
      :spoke(spoken) => lines += narration.bid(twin, spoken)
      :closed(record) => return lines + narrate_closing(twin, record)
    }
  }

  lines
}

fn narrate_closing(twin: Game, record: Record) -> Lines {
  lines = narration.closing(record, twin.past.size)
  if twin.is_over() { lines + narration.ending(twin) } else { lines }
}

type Step = Int where 0 <= it <= 3

// A step of 0 closes the round.
data Choice { step: Step, leans: Bool, closing: round.Closing }

// Makes a move in the twin game. Returns the line that makes it in a session, and its narration.
fn narrate_choice(edit twin: Game, stage: Stage, choice: Choice) -> (Text, Lines) {
  if stage == :before_round {
    return ("", narration.round_opening(twin) + narrate_rivals(edit twin))
  }

  seen = twin.your_view()
  amount = (seen.bids.last()?.amount else 9) + choice.step
  if not seen.bids.is_empty() and (choice.step == 0 or amount > 25) {
    (line, record): (Text, Record) = match choice.closing {
      :challenge => ("c", twin.challenge(none))
      :call(total) => ("x {total}", twin.call(total))
    }

    return (line, narrate_closing(twin, record))
  }

  leans = choice.leans and seen.lean is none
  spoken = twin.bid(amount, leans)
  note: Lines = if leans { ["", "You ease your weight outward."] } else { [] }
  told = note + narration.bid(twin, spoken)
  ("{amount}{if leans { " lean" } else { "" }}", told + narrate_rivals(edit twin))
}

// The narration and the prompt are proved to keep the secrets. This checks that the session adds
// nothing to them, and leaves nothing out.
test "a move is played as typed, and answered with just its narration and the prompt" (
  seed: Int,
  choices: [Choice; 8],
) {
  var twin = Game(seed), due = List<(Lines, Game)>()
  exchanges = whole_game(seed, sitting => {
    (line, told) = narrate_choice(edit twin, sitting.stage, choices[due.size % choices.size])
    due.push((told, twin))
    [line]
  })

  for at, exchange in exchanges {
    (told, play) = due[at]
    expect exchange.answer == told + exchange.after.prompt()
    expect exchange.after.play.past == play.past and exchange.after.has_ended() == play.is_over()
  }
}

// Leans with the lowest bid, and challenges on his next turn.
fn leaning_line(sitting: Session) -> Text {
  seen = sitting.play.your_view()
  match (sitting.stage, seen.lowest_bid()) {
    (:your_turn, some(lowest)) if seen.lean is none => "{lowest} lean"
    (:your_turn, _) => "challenge"
    else => ""
  }
}

test "a line that makes no move gets the same answer whatever is hidden" (seed: Int, pick: u32) {
  set_time_limit(120s)
  for exchange in whole_game(seed, sitting => [leaning_line(sitting)]) {
    sitting = exchange.before
    if sitting.play.past.size == 6 { break }

    seen = sitting.play.your_view()
    other = with_other_secrets(sitting, pick)
    var lines: List<Text> = [
      "think",
      "think genzo",
      "think 13",
      "think any",
      "think any tetsu=2-3",
      "think kumo=1",
      "recall kumo",
      "recall {sitting.play.past.size}",
      "recall {sitting.play.past.size + 1}",
      "help",
      "stew",
      "26",
      "x",
      "x 26",
      "quit",
    ]
    if seen.bids.last() is some(last) {
      lines.push("{last.amount}")
    } else {
      lines += ["c", "x 15"]
    }

    for named in 4..=26 {
      if seen.bids.last()?.amount != named { lines.push("c {named}") }
    }

    if seen.lean is not none { lines.push("25 lean") }
    for line in lines { expect answer_of(sitting, line) == answer_of(other, line) }
  }
}
