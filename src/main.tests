// These tests run the real main on a simulated machine.
import server/scenarios { becomes_true, run_command, start_command }

fn with_game(scene: fn()) { scenarios.run(main, autostart: false, scene) }

test "each prompt is shown before the game waits for its answer" with scenarios {
  with_game(() => {
    process = start_command("--seed 1")
    expect becomes_true(1s, () => process.stdout().ends_with("> Press Enter for round 1.\n"))
    process.type_text("\n")
    expect becomes_true(1s, () => process.stdout().contains("The ring circles."))
    process.type_text("quit\n")
    expect process.wait_for_exit(1s) == 0
  })
}

test "the end of the input is a polite goodbye" with scenarios {
  with_game(() => {
    outcome = run_command("", input: each("", "\n", "\nhelp"))
    expect outcome.exit_code == 0 and outcome.stderr == ""
    expect outcome.stdout.contains("Four wrestlers bow back")
  })
}

test "all that's printed is what the session says, and then the seed" with scenarios {
  var sitting = Session(7), input = "", lines = sitting.greeting()
  while not sitting.has_ended() {
    for line in ["", "think", "12 lean", "stew", "challenge", "recall kumo", "25"] {
      input.add("{line}\n")
      if not sitting.has_ended() { lines += sitting.answer(line) }
    }
  }

  with_game(() => {
    outcome = run_command("--seed 7", input: input)
    expect outcome.stdout == "{lines.join("\n")}\n(To replay this game, use --seed 7.)\n"
    expect outcome.exit_code == 0 and outcome.stderr == ""
  })
}

test "a seed has to be a number" with scenarios {
  with_game(() => { expect run_command("--seed soup").exit_code == 2 })
}
