// The conversation with the player: a line comes in, and lines go out.
import ./commands { Command }
import ./game { Game, Record }
import ./narration { Lines }
import ./recollection
import ./round
import ./thinking
import ./view

const rules = """
  Everyone ate from 1 to 5 bowls, and you know only your own. In turn, bid that
  AT LEAST so many were eaten in all, higher each time, or challenge the last
  bid. Whoever is wrong goes into the sea, and uses up a towel. When someone's
  towels run out, or after round 15, the driest wrestler wins. A tie is shared.

  Once someone has bid, you may instead call the EXACT total, whatever the bid.
  A right call wins a fresh towel, and the last bidder goes into the sea if his
  bid was too high. After a wrong call, only the caller goes in. Whoever got wet
  opens the next round, or the caller if nobody did. Your rivals may call too.

  After each bid the ring circles one place, and the floe rocks on its keel. You
  all weighed the same before lunch, so the sleeping seal slides toward the
  heavier pair: one foot for each bowl of difference.

  Once a round, anyone may secretly lean outward as he bids. For the rest of
  that round he weighs one bowl more, though it doesn't count as eaten. Your
  rivals read the seal well, and remember who leans. Each has a habit, too.

    12             bid that at least 12 bowls were eaten
    12 lean        bid, and secretly start to lean
    challenge (c)  doubt the last bid ("challenge it" does too)
    exactly 16     call the exact total ("x 16" does too)
    think (t)      work out the total from the seal, if no rival is leaning
    think kumo 14  the same, if Kumo leaned from his first bid, and so did
                   whoever bid 14
    think any      the same, if each rival that you haven't suspected may have
                   leaned from any one of his bids, or not at all
    think botan=4  the same, if Botan ate 4 bowls. A range works too, and all
                   these words mix in any order: "think any kumo botan=1-3"
    recall kumo    list how a rival bid in earlier rounds, to spot his habit
    recall 2       look up round 2: the bowls, the bids and the seal. Your
                   rivals' bowls and leans stay secret until it ends
    help, quit
  """

const welcome = """
  WHO ATE THE STEW

  Your sumo stable has drifted off on an ice floe, with one pot of stew and a
  sleeping seal. The pot is now nearly empty. Everyone looks very innocent.

  """

const not_begun = "The round hasn't begun yet."

// The game pauses before each round, so that what came before can be read.
type Stage = before_round | your_turn | ended

pub type Session { play: Game, stage: Stage = :before_round }

pub fn Session.new(seed: Int) -> Session { Session { play: Game(seed) } }

pub fn Session.has_ended(self) -> Bool { @stage == :ended }

pub fn Session.greeting(self) -> Lines { ["{welcome}", "{rules}"] + @prompt() }

pub fn Session.answer(edit self, line: Str) -> Lines {
  require not @has_ended()

  // A line that's misunderstood or refused costs nothing. Enter before a round is neither.
  spec starts_round = old @stage == :before_round and line.is_blank()
  claim if not starts_round and (commands.parse failed _ or Session.obey failed _) {
    identical(self, old self)
  }

  // Nor does a command that isn't a move.
  claim if commands.parse(line) returns command
      and command is not (:bid(_, _) | :challenge(_) | :call(_)) {
    identical(@play, old @play)
  }

  // Looking up a round leaves everything as it was, so the same prompt follows.
  claim if commands.parse(line) returns command and command is :recall_round(_) {
    identical(self, old self)
  }

  // A line that's misunderstood gets just its advice, and the same prompt.
  claim if not starts_round and commands.parse(line) fails commands.Mistake(mistake) {
    result == [(old self).mistake_advice(mistake)] + (old self).prompt()
  }

  // A command is obeyed once, and nothing else moves for the player.
  claim before Session.obey(_, command) {
    commands.parse(line) returns parsed and command == parsed
  }

  claim if commands.parse(line) returns _ { Session.obey.calls.size == 1 }
  claim before Game.bid(_, amount, starts_lean) {
    commands.parse(line) returns command and command == :bid(amount, starts_lean)
  }

  claim before Game.challenge(_, named) {
    commands.parse(line) returns command and command == :challenge(named)
  }

  claim before Game.call(_, total) {
    commands.parse(line) returns command and command == :call(total)
  }

  // If he names a bid to challenge, either that's the bid that's settled or nothing happens.
  claim if commands.parse(line) returns command and command is :challenge(some(amount)) {
    (identical(@play, old @play) and @stage == old @stage)
      or (@play.past.size == (old @play).past.size + 1
        and @play.past[(old @play).past.size].secrets.last_amount() == amount)
  }

  var lines = @obey(commands.parse(line)) catch problem {
    match problem {
      commands.Mistake(_) if @stage == :before_round and line.is_blank() => @start_round()
      commands.Mistake(mistake) => [@mistake_advice(mistake)]
      round.Refusal(refusal) => [refusal_advice(refusal)]
      thinking.Groundless(:has_not_bid(rival)) => [
        "{rival.title} hasn't bid, so he can't be leaning.",
      ]
      thinking.Groundless(:no_such_bid(amount)) => ["No rival has bid {amount} this round."]
    }
  }

  lines + @prompt()
}

// Gives a mistake's usual advice, unless that would urge a move that can't be made at this prompt.
fn Session.mistake_advice(self, mistake: commands.Mistake) -> Text {
  if @stage == :before_round {
    return match mistake {
      :unknown => `Press Enter to begin the round, or type "help".`
      :lean_without_bid | :call_without_total => not_begun
      else => mistake.advice
    }
  }

  seen = @play.your_view()
  match mistake {
    :unknown if seen.bids.is_empty() => `Type a number to bid, or "help".`
    :unknown if seen.lowest_bid() is none => `Type "challenge" or "help".`
    :call_without_total if seen.bids.is_empty() => refusal_advice(:no_bid_yet)
    :lean_without_bid if seen.lowest_bid() is none => refusal_advice(:too_low(view.max_total))
    :lean_without_bid if seen.lean is not none => refusal_advice(:already_leaning)
    else => mistake.advice
  }
}

// That advice doesn't depend on what's hidden from the player.
pub proof fn advice_keeps_secrets(one: Session, other: Session, mistake: commands.Mistake) {
  require one.stage == other.stage and one.play.looks_like(other.play)

  claim one.mistake_advice(mistake) == other.mistake_advice(mistake)
}

fn refusal_advice(refusal: round.Refusal) -> Text {
  match refusal {
    :too_low(last) if last == view.max_total =>
      "The bid is already {last}, and none is higher. Challenge it, or call the total."
    :too_low(last) => "The bid is already {last}. Go higher, or challenge it."
    :already_leaning => "You're already leaning, and will be until the round ends. Just bid."
    :no_bid_yet => "Nobody has bid yet. It's your honor to open."
    :not_the_last_bid(last) => "You can only challenge the last bid, which is {last}."
  }
}

fn Session.obey(edit self, command: Command) -> Lines {
  // A move that's refused costs nothing.
  claim if fails { identical(self, old self) }

  // Only a move made during a round changes the game, and only `quit` ends it early.
  claim if command is not (:bid(_, _) | :challenge(_) | :call(_)) or old @stage == :before_round {
    identical(@play, old @play) and @stage == if command == :quit { :ended } else { old @stage }
  }

  // On the player's turn, his move goes to the game once, and only the game may refuse it.
  claim before Game.bid(_, amount, starts_lean) { command == :bid(amount, starts_lean) }
  claim before Game.challenge(_, named) { command == :challenge(named) }
  claim before Game.call(_, total) { command == :call(total) }
  claim if old @stage == :your_turn and command is :bid(_, _) {
    Game.bid.calls.size == 1 and succeeds == (Game.bid returned _)
  }

  claim if old @stage == :your_turn and command is :challenge(_) {
    Game.challenge.calls.size == 1 and succeeds == (Game.challenge returned _)
  }

  claim if old @stage == :your_turn and command is :call(_) {
    Game.call.calls.size == 1 and succeeds == (Game.call returned _)
  }

  // A challenge that names a bid and is accepted settles that bid.
  claim if succeeds and old @stage == :your_turn and command is :challenge(some(amount)) {
    @play.past.size == (old @play).past.size + 1
      and @play.past[(old @play).past.size].secrets.last_amount() == amount
  }

  // What `think` and `recall` say comes from the player's own view and from finished rounds.
  claim if succeeds and command is :think(guess) and old @stage == :your_turn {
    result == thinking.think((old @play).order, (old @play).your_view(), guess)
  }

  claim if command is :recall(rival) {
    succeeds and result == recollection.recall((old @play).past, rival)
  }

  claim if command is :recall_round(number) { succeeds and result == @recall_round(number) }

  match command {
    :help => ["", "{rules}"]
    :recall(rival) => recollection.recall(@play.past, rival)
    :recall_round(number) => @recall_round(number)
    :quit => @leave()
    :bid(_, _) | :challenge(_) | :call(_) | :think(_) if @stage == :before_round => [not_begun]
    :bid(amount, starts_lean) => {
      // allow(slow-guard): it looks at five towel counts.
      spoken = @play.bid(amount, starts_lean)
      lean_note: Lines = if starts_lean { ["", "You ease your weight outward."] } else { [] }
      lean_note + narration.bid(@play, spoken) + @play_rivals()
    }
    :think(guess) => thinking.think(@play.order, @play.your_view(), guess)
    // allow(slow-guard): it looks at five towel counts.
    :challenge(named) => @finish_round(@play.challenge(named))
    // allow(slow-guard): it looks at five towel counts.
    :call(total) => @finish_round(@play.call(total))
  }
}

fn Session.recall_round(self, number: Int) -> Lines {
  // Only a finished round is shown in full, and only one that has begun is shown at all.
  claim if 1 <= number <= @play.past.size {
    result == recollection.finished_round(number, @play.past[number - 1])
  } else if number == @play.past.size + 1 and @stage == :your_turn {
    result == recollection.round_so_far(number, @play.order, @play.your_view(), @play.gestures())
  } else {
    result == ["There's been no such round."]
  }

  if 1 <= number <= @play.past.size {
    return recollection.finished_round(number, @play.past[number - 1])
  }

  // Between rounds the next one has been dealt, but hasn't begun.
  if number == @play.past.size + 1 and @stage == :your_turn {
    return recollection.round_so_far(number, @play.order, @play.your_view(), @play.gestures())
  }

  ["{commands.Mistake.no_such_round.advice}"]
}

pub fn Session.leave(edit self) -> Lines {
  @stage = :ended
  ["", "You bow. Four wrestlers bow back, and the seal sleeps on."]
}

fn Session.start_round(edit self) -> Lines {
  @stage = :your_turn
  narration.round_opening(@play) + @play_rivals()
}

// Plays on until it's the player's turn or the round ends.
fn Session.play_rivals(edit self) -> Lines {
  var lines: Lines = []
  while @play.speaker() != :you {
    // allow(slow-guard): it looks at five towel counts.
    match @play.play_rival() {
      :spoke(spoken) => lines += narration.bid(@play, spoken)
      :closed(record) => return lines + @finish_round(record)
    }
  }

  lines
}

fn Session.finish_round(edit self, record: Record) -> Lines {
  lines = narration.closing(record, @play.past.size)
  @stage = if @play.is_over() { :ended } else { :before_round }
  if @play.is_over() { lines + narration.ending(@play) } else { lines }
}

fn Session.prompt(self) -> Lines {
  match @stage {
    :before_round => ["", "> Press Enter for round {@play.past.size + 1}."]
    :your_turn => ["", turn_prompt(@play.your_view())]
    :ended => []
  }
}

// The prompt doesn't depend on what's hidden from the player.
pub proof fn prompt_keeps_secrets(one: Session, other: Session) {
  require one.stage == other.stage and one.play.looks_like(other.play)

  claim one.prompt() == other.prompt()
}

fn turn_prompt(seen: view.View) -> Text {
  totals = "{view.min_total} to {view.max_total}"
  choices = match (seen.bids.last(), seen.lowest_bid()) {
    (none, _) => "Open with a bid from {totals}"
    (some(last), some(lowest)) =>
      "Bid {lowest} or more, challenge {last.amount}, exactly {totals}, or think"
    (some(last), none) => "That leaves challenge {last.amount}, exactly {totals}, or think"
  }

  leaning = if seen.lean is none { "" } else { " (leaning)" }
  "> You ate {seen.bowls}{leaning}. {choices}."
}
