// Plays games for the tests.
import ./narration { Lines }
import ./session { Session }

// A line that was typed and its answer, with the session as it was before and after.
pub data Exchange { before: Session, line: Text, answer: Lines, after: Session }

// Returns the answer to a line, and leaves the caller's session as it was.
pub fn answer_of(take sitting: Session, line: Str) -> Lines { sitting.answer(line) }

// Types these lines, or as many as the game lasts for.
pub fn type_lines(edit sitting: Session, lines: [Text]) -> List<Exchange> {
  var exchanges = List<Exchange>()
  for line in lines {
    if sitting.has_ended() { break }
    before = copy sitting
    answer = sitting.answer(line)
    exchanges.push(Exchange { before, line, answer, after: sitting })
  }

  exchanges
}

// Plays a new game to its end. Whenever it has run out of lines to type, it asks for more.
pub fn whole_game(seed: Int, next_lines: fn(Session) -> Lines) -> List<Exchange> {
  var sitting = Session(seed), exchanges = List<Exchange>()
  while not sitting.has_ended() {
    lines = next_lines(sitting)
    exchanges += type_lines(edit sitting, lines)
  }

  exchanges
}

pub fn all_answers(exchanges: [Exchange]) -> Lines {
  exchanges.flat_map(exchange => exchange.answer)
}
