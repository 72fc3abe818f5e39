// The conversation with the player: a line comes in, and lines go out.
import ./advice
import ./commands { Command }
import ./game { Game, Record }
import ./help
import ./narration { Lines }
import ./recollection
import ./round
import ./thinking
import ./view

// The game pauses before each round, so that what came before can be read.
type Stage = before_round | your_turn | ended

pub type Session { play: Game, stage: Stage = :before_round }

pub fn Session.new(seed: Int) -> Session { Session { play: Game(seed) } }

pub fn Session.has_ended(self) -> Bool { @stage == :ended }

pub fn Session.greeting(self) -> Lines { ["{help.welcome}", "{help.rules}"] + @prompt() }

pub fn Session.answer(edit self, line: Str) -> Lines {
  require not @has_ended()

  // A line that's misunderstood or refused costs nothing.
  claim if commands.parse failed _ or Session.obey failed _ { identical(self, old self) }

  // Nor does a command that isn't a move, apart from Enter before a round.
  spec starts_round = old @stage == :before_round and line.is_blank()
  claim if not starts_round
      and commands.parse(line) returns command
      and command is not (:bid(_, _) | :challenge(_) | :call(_)) {
    identical(@play, old @play)
  }

  // Looking up a round leaves everything as it was, so the same prompt follows.
  claim if commands.parse(line) returns command and command is :recall_round(_) {
    identical(self, old self)
  }

  // A line that's misunderstood gets just its advice, and the same prompt.
  claim if commands.parse(line) fails commands.Mistake(mistake) {
    result == [(old self).mistake_advice(mistake)] + (old self).prompt()
  }

  // Enter during a round is treated as such a line is.
  claim if line.is_blank() and not starts_round {
    identical(self, old self)
      and result == [(old self).mistake_advice(:unknown)] + (old self).prompt()
  }

  // A command is obeyed once, and nothing else moves for the player.
  claim before Session.obey(_, command) {
    commands.parse(line) returns parsed and command == parsed
  }

  claim if commands.parse(line) returns _ { Session.obey.calls.size == 1 }
  claim before Game.bid(_, amount, starts_lean) {
    commands.parse(line) returns command and command == :bid(amount, starts_lean)
  }

  claim before Game.challenge(_, named) {
    commands.parse(line) returns command and command == :challenge(named)
  }

  claim before Game.call(_, total) {
    commands.parse(line) returns command and command == :call(total)
  }

  // If he names a bid to challenge, either that's the bid that's settled or nothing happens.
  claim if commands.parse(line) returns command and command is :challenge(some(amount)) {
    (identical(@play, old @play) and @stage == old @stage)
      or (@play.past.size == (old @play).past.size + 1
        and @play.past[(old @play).past.size].secrets.last_amount() == amount)
  }

  var lines = @obey(commands.parse(line)) catch problem {
    match problem {
      commands.Mistake(mistake) => [@mistake_advice(mistake)]
      round.Refusal(refusal) => [advice.for_refusal(refusal)]
      thinking.Groundless(fault) => [advice.for_suspicion(fault)]
    }
  }

  lines + @prompt()
}

fn Session.mistake_advice(self, mistake: commands.Mistake) -> Text {
  advice.for_mistake(mistake, if @stage == :before_round { none } else { @play.your_view() })
}

// That advice doesn't depend on what's hidden from the player.
pub proof fn advice_keeps_secrets(one: Session, other: Session, mistake: commands.Mistake) {
  require one.stage == other.stage and one.play.looks_like(other.play)

  claim one.mistake_advice(mistake) == other.mistake_advice(mistake)
}

fn Session.obey(edit self, command: Command) -> Lines {
  // A move that's refused costs nothing.
  claim if fails { identical(self, old self) }

  // Only Enter before a round or a move during one changes the game. Only `quit` ends it early.
  spec may_play = if old @stage == :before_round {
    command == :enter
  } else {
    command is :bid(_, _) | :challenge(_) | :call(_)
  }

  claim if not may_play {
    identical(@play, old @play) and @stage == if command == :quit { :ended } else { old @stage }
  }

  // On the player's turn, his move goes to the game once, and only the game may refuse it.
  claim before Game.bid(_, amount, starts_lean) { command == :bid(amount, starts_lean) }
  claim before Game.challenge(_, named) { command == :challenge(named) }
  claim before Game.call(_, total) { command == :call(total) }
  claim if old @stage == :your_turn and command is :bid(_, _) {
    Game.bid.calls.size == 1 and succeeds == (Game.bid returned _)
  }

  claim if old @stage == :your_turn and command is :challenge(_) {
    Game.challenge.calls.size == 1 and succeeds == (Game.challenge returned _)
  }

  claim if old @stage == :your_turn and command is :call(_) {
    Game.call.calls.size == 1 and succeeds == (Game.call returned _)
  }

  // A challenge that names a bid and is accepted settles that bid.
  claim if succeeds and old @stage == :your_turn and command is :challenge(some(amount)) {
    @play.past.size == (old @play).past.size + 1
      and @play.past[(old @play).past.size].secrets.last_amount() == amount
  }

  // Enter means nothing during a round.
  claim if command == :enter and old @stage == :your_turn {
    succeeds and result == [(old self).mistake_advice(:unknown)]
  }

  // What `think` and `recall` say comes from the player's own view and from finished rounds.
  claim if succeeds and command is :think(guess) and old @stage == :your_turn {
    result == thinking.think((old @play).order, (old @play).your_view(), guess)
  }

  claim if command is :recall(rival) {
    succeeds and result == recollection.rival_history((old @play).past, rival)
  }

  claim if command is :recall_round(number) { succeeds and result == @recall_round(number) }

  match command {
    :enter if @stage == :before_round => @start_round()
    :enter => [@mistake_advice(:unknown)]
    :help => ["", "{help.rules}"]
    :recall(rival) => recollection.rival_history(@play.past, rival)
    :recall_round(number) => @recall_round(number)
    :quit => @leave()
    :bid(_, _) | :challenge(_) | :call(_) | :think(_) if @stage == :before_round => [
      advice.not_begun,
    ]
    :bid(amount, starts_lean) => {
      // allow(slow-guard): it looks at five towel counts.
      spoken = @play.bid(amount, starts_lean)
      lean_note: Lines = if starts_lean { ["", "You ease your weight outward."] } else { [] }
      lean_note + narration.bid(@play, spoken) + @play_rivals()
    }
    :think(guess) => thinking.think(@play.order, @play.your_view(), guess)
    // allow(slow-guard): it looks at five towel counts.
    :challenge(named) => @finish_round(@play.challenge(named))
    // allow(slow-guard): it looks at five towel counts.
    :call(total) => @finish_round(@play.call(total))
  }
}

fn Session.recall_round(self, number: Int) -> Lines {
  // Only a finished round is shown in full, and only one that has begun is shown at all.
  claim if 1 <= number <= @play.past.size {
    result == recollection.finished_round(number, @play.past[number - 1])
  } else if number == @play.past.size + 1 and @stage == :your_turn {
    result == recollection.round_so_far(number, @play.order, @play.your_view(), @play.gestures())
  } else {
    result == ["There's been no such round."]
  }

  if 1 <= number <= @play.past.size {
    return recollection.finished_round(number, @play.past[number - 1])
  }

  // Between rounds the next one has been dealt, but hasn't begun.
  if number == @play.past.size + 1 and @stage == :your_turn {
    return recollection.round_so_far(number, @play.order, @play.your_view(), @play.gestures())
  }

  [advice.no_such_round]
}

pub fn Session.leave(edit self) -> Lines {
  @stage = :ended
  ["", "You bow. Four wrestlers bow back, and the seal sleeps on."]
}

fn Session.start_round(edit self) -> Lines {
  @stage = :your_turn
  narration.round_opening(@play) + @play_rivals()
}

// Plays on until it's the player's turn or the round ends.
fn Session.play_rivals(edit self) -> Lines {
  var lines: Lines = []
  while @play.speaker() != :you {
    // allow(slow-guard): it looks at five towel counts.
    match @play.play_rival() {
      :spoke(spoken) => lines += narration.bid(@play, spoken)
      :closed(record) => return lines + @finish_round(record)
    }
  }

  lines
}

fn Session.finish_round(edit self, record: Record) -> Lines {
  lines = narration.closing(record, @play.past.size)
  @stage = if @play.is_over() { :ended } else { :before_round }
  if @play.is_over() { lines + narration.ending(@play) } else { lines }
}

fn Session.prompt(self) -> Lines {
  match @stage {
    :before_round => ["", "> Press Enter for round {@play.past.size + 1}."]
    :your_turn => ["", turn_prompt(@play.your_view())]
    :ended => []
  }
}

// The prompt doesn't depend on what's hidden from the player.
pub proof fn prompt_keeps_secrets(one: Session, other: Session) {
  require one.stage == other.stage and one.play.looks_like(other.play)

  claim one.prompt() == other.prompt()
}

fn turn_prompt(seen: view.View) -> Text {
  totals = "{view.min_total} to {view.max_total}"
  choices = match (seen.bids.last(), seen.lowest_bid()) {
    (none, _) => "Open with a bid from {totals}"
    (some(last), some(lowest)) =>
      "Bid {lowest} or more, challenge {last.amount}, exactly {totals}, or think"
    (some(last), none) => "That leaves challenge {last.amount}, exactly {totals}, or think"
  }

  leaning = if seen.lean is none { "" } else { " (leaning)" }
  "> You ate {seen.bowls}{leaning}. {choices}."
}
