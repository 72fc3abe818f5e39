import cli
import io
import ./narration { Lines }
import ./session { Session }

// Bluff against sumo wrestlers about how much lunch was eaten.
data Options {
  seed: Int?,  // the same seed and moves give the same game
}

Options is cli.Cli { seed as "--seed N" }

fn print_all(lines: Lines) {
  for line in lines { Console.print(line) }
}

fn play(seed: Int) {
  var sitting = Session(seed), input = io.stdin()
  print_all(sitting.greeting())
  while not sitting.has_ended() {
    print_all(match input.read_line() {
      // Leading spaces mean nothing, and it's quickest to skip them while they're still bytes.
      some(line) => sitting.answer(line.trim_start().utf8_lossy())
      none => sitting.leave()
    })
  }

  Console.print("(To replay this game, use --seed {seed}.)")
}

fn main() -> u8 {
  options = cli.read<Options>("stew") catch e { return cli.report(e) }
  play(options.seed else Random.below(1_000_000)) catch e { return io.report(2, "stew: {e}") }
  0
}
