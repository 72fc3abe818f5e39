// These tests run the real main on a simulated machine.
import server/scenarios { becomes_true, run_command, start_command }

fn with_game(scene: fn()) { scenarios.run(main, autostart: false, scene) }

test "each prompt is shown before the game waits for its answer" with scenarios {
  with_game(() => {
    process = start_command("--seed 1")
    expect becomes_true(1s, () => process.stdout().ends_with("> Press Enter for round 1.\n"))
    process.type_text("\n")
    expect becomes_true(1s, () => process.stdout().contains("The ring circles."))
    process.type_text("quit\n")
    expect process.wait_for_exit(1s) == 0
  })
}

test "the end of the input is a polite goodbye" with scenarios {
  with_game(() => {
    outcome = run_command("", input: each("", "\n", "\nhelp"))
    expect outcome.exit_code == 0 and outcome.stderr == ""
    expect outcome.stdout.contains("Four wrestlers bow back")
  })
}

test "all that's printed is what the session says, and then the seed" with scenarios {
  var sitting = Session(7), input = "", lines = sitting.greeting()
  while not sitting.has_ended() {
    for line in ["", "think", "12 lean", "stew", "challenge", "recall kumo", "25"] {
      input.add("{line}\n")
      if not sitting.has_ended() { lines += sitting.answer(line) }
    }
  }

  with_game(() => {
    outcome = run_command("--seed 7", input: input)
    expect outcome.stdout == "{lines.join("\n")}\n(To replay this game, use --seed 7.)\n"
    expect outcome.exit_code == 0 and outcome.stderr == ""
  })
}

test "a seed has to be a number" with scenarios {
  with_game(() => { expect run_command("--seed soup").exit_code == 2 })
}

// Plays a new game in which these lines are typed, and returns all that's printed.
fn output_of(seed: Int, typed: [Str]) -> Text {
  outcome = run_command("--seed {seed}", input: "{typed.join("\n")}\n")
  expect outcome.exit_code == 0 and outcome.stderr == ""
  outcome.stdout
}

test "a challenge that names the last bid is the same as a plain one" with scenarios {
  with_game(() => {
    output = output_of(3, ["", each("challenge 15", "c 15", "doubt 15", "  CHALLENGE   15 ")])
    expect output.contains("Bid 16 or more, challenge 15, or think.")
    expect output.contains("With 16 bowls eaten, the bid of 15 stands.")
    expect output.contains("You bow from the water")
    expect output == output_of(3, ["", "challenge"])
  })
}

test "a challenge that names a false bid wins the round" with scenarios {
  with_game(() => {
    output = output_of(1619, ["", "c 14", ""])
    expect output.contains("You bow to Kumo.")
    expect output.contains("With 8 bowls eaten, the bid of 14 was too high.")
    expect output.contains("Dry towels: you 4, Genzo 4, Kumo 3, Botan 4, Tetsu 4.")
  })
}
