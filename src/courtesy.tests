// No program can judge courtesy, so these tests hold the game to text that has been proofread.
// proofread/speech.txt has all that a wrestler may say, with N for a bid, and proofread/words.txt
// has every other word that a game is told in. Before you add to either, read the new text as the
// one who has just been beaten.
import ./game
import ./narration
import ./playing
import ./stable { Rival, everyone }
import ./voices

const speech: Str = embed "proofread/speech.txt"
const words: Str = embed "proofread/words.txt"

const separators = ascii_set_where(c => not c.is_letter() and c != '\'')

fn words_in(text: Str) -> List<Text> {
  lowered = text.lower_ascii()
  lowered.split_in(separators).filter(word => not word.is_empty()).map(word => "{word}")
}

fn without_amount(said: Str) -> Text {
  var masked = "{said}"
  for amount in reverse 5..26 { masked = masked.replace("{amount}", "N") }
  masked
}

const allowed_words: Set<Text> = Set.of(words_in(words))
const allowed_speech: Set<Text> = Set.of(speech.lines().map(line => "{line.cut(':').1 else ""}"))

// Returns the speeches, which are in quotes, and the other words that nobody has proofread.
fn unproofread(text: Str) -> List<Text> {
  var found = Set<Text>()
  prose = text.replace("\n", " ")
  for at, piece in prose.split('"').list() {
    if at % 2 == 0 {
      found.extend(words_in(piece).filter(word => not allowed_words.has(word)))
    } else if not allowed_speech.has(" {without_amount(piece)}") {
      found.add(piece)
    }
  }

  found.keys()
}

expect unproofread("Tetsu sneers. \"Good bout.\" \"You cheat.\"") == ["sneers", "You cheat."]

test "a rival says just his proofread lines" {
  rival = each(Rival.all)
  var said = Set<Text>()
  for pick in 0..=41 {
    for amount in 5..=25 {
      for line in [
        voices.bid(rival, amount, pick),
        voices.challenge(rival, amount, pick),
        voices.call(rival, amount, pick),
        voices.towel(rival, pick),
        voices.thanks(rival, pick),
      ] {
        said.add("{rival.title}: {without_amount(line)}")
      }
    }
  }

  his_lines = speech.lines().filter(line => line.starts_with("{rival.title}:"))
  expect said.keys().sorted() == his_lines.map(line => "{line}").sorted()
}

test "every splash has been proofread" {
  for loser in everyone {
    for pick in 0..=16 { expect unproofread(voices.splash(loser, pick)) == [] }
  }
}

test "the endings have been proofread, whoever wins" {
  for soaked in everyone {
    others = everyone.filter(wrestler => wrestler != soaked)
    for winner_count in 1..=4 {
      ending = narration.ending(game.after_losses(others[winner_count..] + [soaked; 4]))
      expect unproofread(ending.join("\n")) == []
    }
  }

  nobody_soaked = game.after_losses(List.filled_by(15, at => everyone[at % 5]))
  expect unproofread(narration.ending(nobody_soaked).join("\n")) == []
}

test "all that's said in a game has been proofread, and every loser bows" (
  seed: Int,
  bid: u8,
  leans: Bool,
  calls: Bool,
) {
  bid_line = "{10 + bid % 16}{if leans { " lean" } else { "" }}"

  // Lines that are out of turn are refused, so these play any game to its end.
  exchanges = playing.whole_game(seed, _ => ["", bid_line, if calls { "x 15" } else { "c" }])
  prose = playing.all_answers(exchanges).join(" ")
  expect unproofread(prose) == []
  expect prose.count("He bows from the water.") + prose.count("You bow from the water")
    == prose.count("--- Round") - prose.count("Nobody gets wet.")
}

// This is for a list that was brought up to date without being read.
test "the proofread text has no insult" {
  insults = words_in("cheat cheater coward fat fool idiot liar loser pathetic pig shut stupid ugly")
  expect words_in("{speech} {words}").filter(word => insults.has(word)) == []
}
