// Follows the prompts and the advice as a newcomer would. Neither may lead to a refused move.
import ./game
import ./narration { Lines }
import ./playing { answer_of }
import ./reading { between, first_number, number_after }
import ./session {
  Session, Typed, game_trying, has_moved_on, is_your_turn, prompt_of, session_at,
  with_other_secrets,
}
import ./stable

// --- The prompt ---

// Reads the moves off the prompt as a newcomer would, and checks that each is played as he types
// it.
fn check_offered_moves(sitting: Session) {
  prompt = prompt_of(sitting).join(" ")
  (lowest, named) = (number_after("bid", prompt), number_after("challenge", prompt))
  expect lowest is not none or named is not none
  if lowest is some(amount) {
    expect answer_of(sitting, "bid {amount}").has("You: \"At least {amount}.\"")
  }

  if named is some(amount) {
    answer = answer_of(sitting, "challenge {amount}")
    expect answer.any(line => line.ends_with("I doubt it was {amount}.\""))
    expect answer == answer_of(sitting, "challenge")
  }

  // A call is allowed just when a challenge is.
  expect prompt.contains("exactly") == (named is not none)
  if number_after("exactly", prompt) is some(least) {
    for total in [least, first_number(between(prompt, "exactly {least} to", ","))] {
      expect answer_of(sitting, "exactly {total}")[1].ends_with("exactly {total}.\"")
    }
  }
}

test "each move that the prompt offers is accepted, whatever the last bid is" {
  check_offered_moves(session_at(game.after_bids([each(5..=25)])))
}

test "each move that the prompt offers is accepted, all through a game" (
  seed: Int,
  typed: [Typed; 8],
) {
  set_time_limit(120s)
  for exchange in game_trying(seed, typed) {
    if is_your_turn(exchange.before) { check_offered_moves(exchange.before) }
  }
}

// --- Advice ---

// Each kind of move, with a line that's accepted if any of that kind is.
table Move  | line: Str {
  begin     | ""
  bid       | "25"
  lean      | "25 lean"
  challenge | "challenge"
  call      | "exactly 16"
}

// Returns the moves that a sentence of advice tells a newcomer to make. It knows every such
// sentence, so that new advice can't go unread.
fn moves_urged(sentence: Str) -> List<Move> {
  masked = sentence.trim_suffix(".").words().map(word => {
    is_name = stable.Rival.from_name(word.lower_ascii()) is not none
    if is_name or word.to_int() is not none { "_" } else { "{word}" }
  })

  match masked.join(" ") {
    `Press Enter to begin the round, or type "help"` => [:begin]
    `Type a number to bid, or "help"` | "It's your honor to open" | "Just bid" => [:bid]
    `Type a number to bid, "challenge", or "help"` => [:bid, :challenge]
    "Go higher, or challenge it" => [:bid, :challenge]
    `A lean goes with a bid: type the number and then "lean"` => [:bid, :lean]
    `Type "challenge" or "help"` | "You can only challenge the last bid, which is _" => [:challenge]
    "Challenge it, or call the total" => [:challenge, :call]
    `Name the total, as in "exactly 16"` => [:call]
    "The round hasn't begun yet" | "Nobody has bid yet" => []
    "The bid is already _" | "The bid is already 25, and none is higher" => []
    "You're already leaning, and will be until the round ends" => []
    "Everyone ate from _ to _ bowls, so a bid is from _ to _" => []
    "_ hasn't bid, so he can't be leaning" | "No rival has bid _ this round" => []
    `Give his bowls from _ to 5, as in "botan=4" or "botan=1-3"` => []
    "Your rivals are Genzo, Kumo, _ and _" => []
    `Name a rival or a round, as in "recall kumo" or "recall 2"` => []
    "There's been no such round" | "_ hasn't bid in a finished round yet" => []
    else => panic("say here which moves this advice urges: {sentence}")
  }
}

// Returns the answer to a line without the prompt, which has to be the same, or none if the game
// moves on.
fn reply_in_place(sitting: Session, line: Str) -> Lines? {
  var after = copy sitting
  answer = after.answer(line)
  if has_moved_on(sitting, after) { return none }

  expect answer.last_items(2) == prompt_of(sitting)
  answer[..answer.size - 2]
}

// Types each line at this prompt. If it gets advice, each move that's urged has to be accepted, and
// the advice has to fit a terminal, and be the same with other secrets.
fn check_advice(sitting: Session, lines: [Text], pick: u32) {
  refused = Move.all.filter(move => reply_in_place(sitting, move.line) is not none)
  other = with_other_secrets(sitting, pick)
  for line in lines {
    reply = reply_in_place(sitting, line) else continue

    // The help, and what `think` and `recall` find, begin with a blank line. Advice doesn't.
    if reply[0] == "" { continue }
    sentences = reply.join(" ").split_text(". ").map(sentence => "{sentence}")
    expect sentences.filter(sentence => moves_urged(sentence).any(move => refused.has(move))) == []
    expect reply.all(advice => advice.size <= 80)
    expect reply_in_place(other, line) == reply
  }
}

const vocabulary: List<Text> = [
  "", "bid", "b", "lean", "l", "challenge", "c", "doubt", "it", "exactly", "x", "think", "recall",
  "help", "kumo", "kumo=9", "stew", "4", "5", "24", "25", "26",
]

const short_lines: List<Text> =
  vocabulary.flat_map(first => vocabulary.map(second => "{first} {second}"))

test "advice urges only moves that are accepted, before anyone has bid" {
  check_advice(session_at(game.after_bids([]), has_begun: each(false, true)), short_lines, 0)
}

test "advice urges only moves that are accepted, whatever the last bid is" {
  play = game.after_bids([each(5..=25)])
  check_advice(session_at(play), short_lines, 0)
}

test "a leaner's advice urges only moves that are accepted, whatever the last bid is" {
  play = game.after_bids([5, 6, 7, 8, each(9..=25)], true)
  check_advice(session_at(play), short_lines, 0)
}

test "advice urges only moves that are accepted, all through a game" (
  seed: Int,
  typed: [Typed; 8],
  drawn: [[u8; 3]; 12],
  pick: u32,
) {
  set_time_limit(120s)
  lines =
    vocabulary + drawn.map(words => words.map(word => vocabulary[word % vocabulary.size]).join(" "))
  for exchange in game_trying(seed, typed) { check_advice(exchange.before, lines, pick) }
}

test "after a bid of 25, every bid or lean is told that none is higher, even a leaner's" {
  sitting = session_at(game.after_bids([5, 6, 7, 8, 25], each(false, true)))

  var lines: List<Text> = ["lean", "l"]
  for amount in 5..=25 { lines += ["{amount}", "{amount} lean", "b l {amount}"] }

  advice: Lines = ["The bid is already 25, and none is higher. Challenge it, or call the total."]
  for line in lines {
    expect answer_of(sitting, line) == advice + prompt_of(sitting)
  }
}
