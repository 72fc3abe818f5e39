// These tests run the real main on a simulated machine.
import server/scenarios { becomes_true, run_command, start_command }

// These are prompts of the game with seed 3.
const first_pause: Str = "> Press Enter for round 1.\n"
const first_turn: Str = "> You ate 5. Bid 16 or more, challenge 15, exactly 5 to 25, or think.\n"
const second_pause: Str = "> Press Enter for round 2.\n"
const your_opening: Str = "> You ate 4. Open with a bid from 5 to 25.\n"

// This one follows Enter and `12 lean` with seed 10.
const leaning_turn: Str =
  "> You ate 2 (leaning). Bid 19 or more, challenge 18, exactly 5 to 25, or think.\n"

// This is the advice that several tests expect.
const not_begun: Str = "The round hasn't begun yet."
const no_bid_yet: Str = "Nobody has bid yet. It's your honor to open."
const general_advice: Str = `Type a number to bid, "challenge", or "help".`
const range_advice: Str = "Everyone ate from 1 to 5 bowls, so a bid is from 5 to 25."
const lean_advice: Str = `A lean goes with a bid: type the number and then "lean".`
const call_advice: Str = `Name the total, as in "exactly 16".`
const bowls_advice: Str = `Give his bowls from 1 to 5, as in "botan=4" or "botan=1-3".`
const rivals_advice: Str = "Your rivals are Genzo, Kumo, Botan and Tetsu."

fn with_game(scene: fn()) { scenarios.run(main, autostart: false, scene) }

// Plays a new game in which these lines are typed, and returns all that's printed.
fn output_of(seed: Int, typed: [Str]) -> Text {
  outcome = run_command("--seed {seed}", input: "{typed.join("\n")}\n")
  expect outcome.exit_code == 0 and outcome.stderr == ""
  outcome.stdout
}

// Returns the reply to the last of these lines, which has to be followed by the same prompt again.
fn last_reply(seed: Int, typed: [Str]) -> Text {
  output = output_of(seed, typed)
  pieces = output.split_text("\n> ").list()
  (prompt, some(reply)) = pieces[pieces.size - 2].cut('\n') else panic("a prompt is a whole line")
  expect pieces[pieces.size - 1].starts_with("{prompt}\n")
  reply.trim()
}

// Checks that a line typed at this prompt adds just the reply and the prompt again to the game
// that's played without it.
fn check_reply(earlier: [Str], prompt: Str, line: Str, reply: Str, later: [Str], seed: Int = 3) {
  plain = output_of(seed, earlier + later)
  expect plain.count(prompt) == 1
  expect output_of(seed, earlier + [line] + later)
    == plain.replace(prompt, "{prompt}{reply}\n\n{prompt}")
}

fn first_reveal(output: Str) -> Str {
  (_, some(rest)) = output.cut_text("Out come the bowls") else panic("no round has ended")
  rest.cut_text("\nWith ").0
}

// Checks how round 2 begins.
fn check_second_round(output: Str, towels: Str, opener: Str) {
  (_, some(second)) = output.cut_text("--- Round 2 ") else panic("there's no round 2")
  expect second.lines()[1] == "Dry towels: {towels}."
  expect second.lines()[2].starts_with("Speaking order: {opener},")
}

// --- Running the program ---

test "each prompt is shown before the game waits for its answer" with scenarios {
  with_game(() => {
    process = start_command("--seed 1")
    expect becomes_true(1s, () => process.stdout().ends_with("> Press Enter for round 1.\n"))
    process.type_text("\n")
    expect becomes_true(1s, () => process.stdout().contains("The ring circles."))
    process.type_text("quit\n")
    expect process.wait_for_exit(1s) == 0
  })
}

test "the end of the input is a polite goodbye" with scenarios {
  with_game(() => {
    outcome = run_command("", input: each("", "\n", "\nhelp"))
    expect outcome.exit_code == 0 and outcome.stderr == ""
    expect outcome.stdout.contains("Four wrestlers bow back")
  })
}

test "all that's printed is what the session says, and then the seed" with scenarios {
  var sitting = Session(7), input = "", lines = sitting.greeting()
  while not sitting.has_ended() {
    for line in ["", "think", "12 lean", "stew", "challenge", "recall kumo", "25"] {
      input.add("{line}\n")
      if not sitting.has_ended() { lines += sitting.answer(line) }
    }
  }

  with_game(() => {
    outcome = run_command("--seed 7", input: input)
    expect outcome.stdout == "{lines.join("\n")}\n(To replay this game, use --seed 7.)\n"
    expect outcome.exit_code == 0 and outcome.stderr == ""
  })
}

test "each way to quit says goodbye, gives the seed and reads no more" with scenarios {
  with_game(() => {
    goodbye = "You bow. Four wrestlers bow back, and the seal sleeps on."
    output = output_of(-5, [each("quit", "q", "exit"), "help"])
    expect output.cut_text(first_pause).1 == "\n{goodbye}\n(To replay this game, use --seed -5.)\n"
  })
}

test "h and ? print what help does" with scenarios {
  with_game(() => {
    expect last_reply(-5, ["help"]).starts_with("Everyone ate from 1 to 5 bowls, and you know")
    expect output_of(-5, [each("h", "?")]) == output_of(-5, ["help"])
  })
}

test "a line may end in a carriage return too, and the last needs no ending" with scenarios {
  with_game(() => {
    outcome = run_command("--seed 10", input: "\r\n12 lean\r\nthink\r\nc")
    expect outcome.stdout == output_of(10, ["", "12 lean", "think", "c"])
    expect outcome.exit_code == 0 and outcome.stderr == ""
  })
}

test "a line of any kind of spaces is the same as Enter" with scenarios {
  with_game(() => {
    spaces = each("   ", "\t", "\u{a0}", " \u{3000}\u{200b}")
    expect output_of(3, [spaces]) == output_of(3, [""])
    check_reply([spaces], first_turn, spaces, general_advice, ["c"])
  })
}

test "a seed has to be a number" with scenarios {
  with_game(() => { expect run_command("--seed soup").exit_code == 2 })
}

test "the first round in README.md runs as shown" with scenarios {
  with_game(() => {
    output = output_of(3, ["", "think tetsu genzo", "exactly 16"])
    opening = """
      You secretly ate 5 bowls.

      Botan: "I say 10, as a compliment to the cook."
          The ring circles. The seal slides 4 feet west, toward you and Botan.
            you + Botan [......@<<<|..........] Tetsu + Kumo   (keel: Genzo)
      """
    thought = """
      Suppose that Tetsu has leaned since bidding 13 and Genzo has leaned since
      bidding 15.
        Bowls: Botan 3, Tetsu 2, Kumo 2, Genzo 4, you 5
        Total:  16
        Ways:    1
      """
    verdict = """
      With 16 bowls eaten, the bid of 15 stands.
      The call of exactly 16 was right.
      Four wrestlers applaud, and you take a fresh towel.
      Nobody gets wet.
      """
    expect output.contains(opening)
    expect output.contains("{first_turn}\n{thought}")
    expect output.contains("{verdict}\n\n{second_pause}")
  })
}

// --- Challenges ---

test "a challenge that names the last bid is the same as a plain one" with scenarios {
  with_game(() => {
    output = output_of(3, ["", each("challenge 15", "c 15", "doubt 15", "  CHALLENGE   15 ")])
    expect output.contains(first_turn)
    expect output.contains("With 16 bowls eaten, the bid of 15 stands.")
    expect output.contains("You bow from the water")
    expect output == output_of(3, ["", "challenge"])
  })
}

test "a challenge that names a false bid wins the round" with scenarios {
  with_game(() => {
    output = output_of(1619, ["", "c 14", ""])
    expect output.contains("You bow to Kumo.")
    expect output.contains("With 8 bowls eaten, the bid of 14 was too high.")
    expect output.contains("Dry towels: you 4, Genzo 4, Kumo 3, Botan 4, Tetsu 4.")
  })
}

// --- Calls ---

test "a right call on a bid that stands wins a towel, and nobody gets wet" with scenarios {
  with_game(() => {
    output = output_of(3, ["", each("exactly 16", "x 16", "  EXACTLY  16 "), ""])
    expect first_reveal(output) == first_reveal(output_of(3, ["", "challenge"]))
    expect output.count("The ring circles.") == 4
    expect output.contains("the bid of 15 stands.\nThe call of exactly 16 was right.")
    expect output.contains("Nobody gets wet.") and not output.contains("from the water")
    check_second_round(output, "you 5, Genzo 4, Kumo 4, Botan 4, Tetsu 4", "you")
  })
}

test "a right call on a false bid also dunks the bidder" with scenarios {
  with_game(() => {
    output = output_of(1619, ["", "x 8", ""])
    expect output.contains("the bid of 14 was too high.\nThe call of exactly 8 was right.")
    check_second_round(output, "you 5, Genzo 4, Kumo 3, Botan 4, Tetsu 4", "Kumo")
  })
}

test "a wrong call dunks just the caller, whether or not the bid stands" with scenarios {
  with_game(() => {
    (seed, total) = each((3, 15), (1619, 9))
    output = output_of(seed, ["", "exactly {total}", ""])
    expect output.contains("The call of exactly {total} was wrong.\nYou skid")
    check_second_round(output, "you 3, Genzo 4, Kumo 4, Botan 4, Tetsu 4", "you")
  })
}

test "a rival who is certain calls, and the round counts in recall" with scenarios {
  with_game(() => {
    output = output_of(38, ["", "13", "recall genzo", ""])
    expect output.contains(
      `Genzo calls the total. "Indulge an old man, friends. It was exactly 10."`
    )
    expect output.contains("the bid of 13 was too high.\nThe call of exactly 10 was right.")
    expect output.contains("Manner\n  1      2    9, opening   yes       began    -\n\n")
    check_second_round(output, "you 3, Genzo 5, Kumo 4, Botan 4, Tetsu 4", "you")
  })
}

test "a lean can fool a rival into a wrong call" with scenarios {
  with_game(() => {
    output = output_of(38, ["", "13 lean", ""])
    expect output.contains("With 10 bowls eaten, the bid of 13 was too high.")
    expect output.contains("The call of exactly 15 was wrong.\nGenzo skids")
    check_second_round(output, "you 4, Genzo 3, Kumo 4, Botan 4, Tetsu 4", "Genzo")
  })
}

// --- Thinking ---

test "before any bid, think counts every lunch with my own bowls" with scenarios {
  with_game(() => {
    due = """

      Suppose that no rival is leaning.
        Bowls: you 4, Tetsu 1-5, Kumo 1-5, Botan 1-5, Genzo 1-5
        Total:   8   9  10  11  12  13  14  15  16  17  18  19  20  21  22  23  24
        Ways:    1   4  10  20  35  52  68  80  85  80  68  52  35  20  10   4   1
      """
    check_reply(["", "x 16", ""], your_opening, "think", due, ["25"])
  })
}

test "a rival who is suspected twice has leaned since his earlier bid" with scenarios {
  with_game(() => {
    due = """

      Suppose that Tetsu has leaned since bidding 11 and Genzo has leaned since
      bidding 16.
        Bowls: Tetsu 3, you 2, Botan 5, Genzo 1, Kumo 4
        Total:  15
        Ways:    1
      """
    check_reply(["", "12 lean"], leaning_turn, "think 18 tetsu 16", due, ["c"], seed: 10)
  })
}

test "think any allows for every lean that isn't suspected" with scenarios {
  with_game(() => {
    expect last_reply(3, ["", "think any"]) == """
      Suppose that each rival may have leaned from any one of his bids, or not at
      all.
        Bowls: Botan 1-5, Tetsu 2-3, Kumo 1-3, Genzo 3-5, you 5
        Total:  12  13  14  15  16  18  19  20  21
        Ways:    1   2   1   1   1   1   1   1   1
      """
    expect last_reply(3, ["", "think any tetsu"])
      .ends_with("Total:  13  14  15  16\n  Ways:    1   1   1   1")
  })
}

test "limits on bowls all apply together, and are all said" with scenarios {
  with_game(() => {
    expect last_reply(3, ["", "think BOTAN=1-3 any"])
      .ends_with("Total:  12  13  14  15  16  18\n  Ways:    1   2   1   1   1   1")
    expect last_reply(3, ["", "think tetsu any botan=1-3 botan=3-5"]) == """
      Suppose that Tetsu has leaned since bidding 13, and that each other rival may
      have leaned from any one of his bids, or not at all, and that Botan ate 1 to 3
      bowls, and that Botan ate 3 to 5 bowls.
        Bowls: Botan 3, Tetsu 2, Kumo 2, Genzo 4, you 5
        Total:  16
        Ways:    1
      """
  })
}

test "think says when nothing fits its limits" with scenarios {
  with_game(() => {
    expect last_reply(3, ["", "think tetsu genzo botan=4-5"]) == """
      Suppose that Tetsu has leaned since bidding 13 and Genzo has leaned since
      bidding 15, and that no other rival is leaning, and that Botan ate 4 to 5
      bowls.
      Nothing fits all of that.
      """
    expect last_reply(3, ["", "think any kumo=1 kumo=2"])
      .ends_with("Kumo ate 1 bowl, and that Kumo ate 2 bowls.\nNothing fits all of that.")
    expect last_reply(3, ["", "think botan=3"])
      == "Suppose that no rival is leaning, and that Botan ate 3 bowls.\nNothing fits all of that."
  })
}

test "think follows its suggestions with the safe way" with scenarios {
  with_game(() => {
    findings = """
      No lunch would move the seal like that. The simplest suspicions that fit:
        think 16  (Genzo leaning)
      To allow for every lean that could fit, type "think any".
      """
    expect last_reply(10, ["", "12 lean", "think"])
      == "Suppose that no rival is leaning.\n{findings}"
    expect last_reply(10, ["", "12 lean", "think botan"])
      == "Suppose that Botan has leaned since bidding 15.\n{findings}"
  })
}

test "think doesn't mention the safe way when it has no suggestions" with scenarios {
  with_game(() => {
    (line, findings) = each(
      ("think 16", "Total:  16\n  Ways:    1"),
      ("think any", "Total:  14  15  16\n  Ways:    1   1   1"),
      ("think botan=1", "Nothing fits all of that."),
    )

    answer = last_reply(10, ["", "12 lean", line])
    expect answer.ends_with(findings) and not answer.contains("To allow for")
  })
}

// --- Recalling a round ---

test "a finished round is recalled by its number, at any prompt" with scenarios {
  with_game(() => {
    line = each("recall 1", "r 1", "  RECALL  1 ")
    due = """

      Round 1, hungriest first: you 5, Genzo 4, Botan 3, Tetsu 2, Kumo 2.
        Who    Bid          True  Leaning  Seal    Manner
        Botan  10, opening  yes   no       4 west  -
        Tetsu  13, up 3     yes   began    level   He hums softly.
        Kumo   14, up 1     yes   no       4 east  He hiccups.
        Genzo  15, up 1     yes   began    1 east  -
      """
    check_reply(["", "x 16"], second_pause, line, due, ["", "25"])
    check_reply(["", "x 16", ""], your_opening, line, due, ["25"])
  })
}

test "equal eaters are recalled in that round's speaking order" with scenarios {
  with_game(() => {
    expect last_reply(3, ["", "x 16", "recall 1", "", "recall 1", "25", "recall 2"]) == """
      Round 2, hungriest first: you 4, Tetsu 4, Kumo 4, Botan 1, Genzo 1.
        Who    Bid          True  Leaning  Seal    Manner
        you    25, opening  no    no       3 east  -
      """
  })
}

test "a recalled bid is true by the bowls, not by belief, and a call has no row" with scenarios {
  with_game(() => {
    expect last_reply(38, ["", "13 lean", "recall 1"]) == """
      Round 1, hungriest first: Tetsu 4, Genzo 2, Kumo 2, Botan 1, you 1.
        Who    Bid          True  Leaning  Seal    Manner
        Genzo  9, opening   yes   began    1 west  -
        Botan  10, up 1     yes   no       2 east  -
        Kumo   11, up 1     no    no       2 east  He hiccups.
        Tetsu  12, up 1     no    no       2 west  -
        you    13, up 1     no    began    2 west  -
      """
  })
}

test "a lean is recalled as still held on the leaner's next bid" with scenarios {
  with_game(() => {
    expect last_reply(10, ["", "12 lean", "19", "recall 1"]) == """
      Round 1, hungriest first: Botan 5, Kumo 4, Tetsu 3, you 2, Genzo 1.
        Who    Bid          True  Leaning  Seal    Manner
        Tetsu  11, opening  yes   began    1 west  He hums softly.
        you    12, up 1     yes   began    1 west  -
        Botan  15, up 3     yes   no       3 west  He pats his belly.
        Genzo  16, up 1     no    began    1 east  -
        Kumo   17, up 1     no    no       1 east  He hiccups.
        Tetsu  18, up 1     no    still    level   He hums softly.
        you    19, up 1     no    still    level   -
      """
  })
}

test "the round that's being played is recalled without its secrets" with scenarios {
  with_game(() => {
    expect last_reply(10, ["", "12 lean", "recall 1"]) == """
      Round 1 so far: you ate 2. The other bowls and leans are still secret.
        Who    Bid          True  Leaning  Seal    Manner
        Tetsu  11, opening  ?     ?        1 west  He hums softly.
        you    12, up 1     ?     began    1 west  -
        Botan  15, up 3     ?     ?        3 west  He pats his belly.
        Genzo  16, up 1     ?     ?        1 east  -
        Kumo   17, up 1     ?     ?        1 east  He hiccups.
        Tetsu  18, up 1     ?     ?        level   He hums softly.
      """
    expect last_reply(3, ["", "x 16", "", "recall 2"]) == """
      Round 2 so far: you ate 4. The other bowls and leans are still secret.
        Who    Bid          True  Leaning  Seal    Manner
      """
  })
}

// --- Advice, by the prompt ---

test "before a round, the advice is to begin it" with scenarios {
  with_game(() => {
    for line in ["start", "bid", "challenge genzo"] {
      check_reply([], first_pause, line, `Press Enter to begin the round, or type "help".`, [""])
    }

    for line in ["lean", "l", "x", "exactly stew", "12"] {
      check_reply([], first_pause, line, not_begun, [""])
    }

    check_reply([], first_pause, "26", range_advice, [""])
  })
}

test "before a round, recall is answered, and a faulty think is told of its fault" with scenarios {
  with_game(() => {
    (line, reply) = each(
      ("r tetsu", "Tetsu hasn't bid in a finished round yet."),
      ("think botan=6", bowls_advice),
      ("think seal", rivals_advice),
      ("think", not_begun),
      ("think botan=4", not_begun),
    )

    check_reply([], first_pause, line, reply, [""])
  })
}

test "the opener's advice is to bid" with scenarios {
  with_game(() => {
    (earlier, later) = (["", "x 16", ""], ["12 lean"])
    for line in ["stew", ""] {
      check_reply(earlier, your_opening, line, `Type a number to bid, or "help".`, later)
    }

    for line in ["x", "x 16 lean"] { check_reply(earlier, your_opening, line, no_bid_yet, later) }

    check_reply(earlier, your_opening, "lean", lean_advice, later)
  })
}

test "when every move is open, the advice may name any of them" with scenarios {
  with_game(() => {
    (line, advice) = each(
      ("stew", general_advice),
      ("lean", lean_advice),
      ("x", call_advice),
      ("15", "The bid is already 15. Go higher, or challenge it."),
    )

    check_reply([""], first_turn, line, advice, ["c"])
  })
}

test "a leaner's advice is just to bid" with scenarios {
  with_game(() => {
    earlier = ["", "12 lean"]
    leaning = "You're already leaning, and will be until the round ends. Just bid."
    for line in ["lean", "19 lean"] {
      check_reply(earlier, leaning_turn, line, leaning, ["19"], seed: 10)
    }

    too_low = "The bid is already 18. Go higher, or challenge it."
    check_reply(earlier, leaning_turn, "18 lean", too_low, ["19"], seed: 10)
  })
}

test "after a bid of 25, the advice is to challenge or call" with scenarios {
  with_game(() => {
    (earlier, later) = (["", "18", "", "", "19"], ["x 25"])
    prompt = "> You ate 5. That leaves challenge 25, exactly 5 to 25, or think.\n"
    advice = "The bid is already 25, and none is higher. Challenge it, or call the total."
    for line in ["25", "20 lean", "lean"] {
      check_reply(earlier, prompt, line, advice, later, seed: 6847)
    }

    for line in ["stew", ""] {
      check_reply(earlier, prompt, line, `Type "challenge" or "help".`, later, seed: 6847)
    }

    check_reply(earlier, prompt, "x", call_advice, later, seed: 6847)
    expect output_of(6847, earlier[..] + later).contains("The call of exactly 25 was right.")
  })
}

// --- Advice, by the command ---

test "a challenge that names another bid is told the last one" with scenarios {
  with_game(() => {
    refusal = "You can only challenge the last bid, which is 15.\n\n{first_turn}"
    expect output_of(3, ["", "challenge 14", "challenge 16", "challenge 15"])
      == output_of(3, ["", "challenge"]).replace(first_turn, "{first_turn}{refusal}{refusal}")
  })
}

test "a challenge that names an impossible total gets the range, whenever it's typed"
    with scenarios {
  with_game(() => {
    line = each("challenge 4", "c 26", "c 99999999999999999999")
    check_reply([], first_pause, line, range_advice, [""])
    check_reply([""], first_turn, line, range_advice, ["c"])
    check_reply(["", "c", ""], your_opening, line, range_advice, ["12"])
  })
}

test "a challenge that names a bid too early is answered as a plain one is" with scenarios {
  with_game(() => {
    line = each("challenge 15", "challenge")
    check_reply([], first_pause, line, not_begun, [""])

    // The next round's opening shows that no towel was lost for it.
    check_reply(["", "c", ""], your_opening, line, no_bid_yet, ["5", "c", ""])
    expect output_of(3, ["", "c", "", line]).contains("Dry towels: you 3,")
  })
}

test "a challenge followed by anything but one number isn't understood" with scenarios {
  with_game(() => {
    line = each("challenge genzo", "challenge 15 lean", "c 15 15")
    check_reply([""], first_turn, line, general_advice, ["c"])
  })
}

test "the advice to challenge it can be typed back" with scenarios {
  with_game(() => {
    output = output_of(3, ["", "12", each("challenge it", "c it", "doubt it")])
    expect output.contains("Go higher, or challenge it.")
    expect output == output_of(3, ["", "12", "challenge"])
  })
}

test "a call needs one total from 5 to 25" with scenarios {
  with_game(() => {
    for line in ["exactly", "x stew", "exactly 16 lean", "x 16 16"] {
      check_reply([""], first_turn, line, call_advice, ["challenge it"])
    }

    for line in ["x 4", "x 26"] {
      check_reply([""], first_turn, line, range_advice, ["challenge it"])
    }
  })
}

test "a call that comes too early is answered as a challenge is" with scenarios {
  with_game(() => {
    check_reply([], first_pause, "x 15", not_begun, [""])
    check_reply(["", "challenge it", ""], your_opening, "x 15", no_bid_yet, ["5", "c", ""])
  })
}

test "the word call makes no call" with scenarios {
  with_game(() => check_reply(["   "], first_turn, "call 16", general_advice, ["c"]))
}

test "a suspicion of anything but a rival's bid gets advice" with scenarios {
  with_game(() => {
    has_not_bid = "Kumo hasn't bid, so he can't be leaning."
    check_reply(["", "x 16", ""], your_opening, "think kumo", has_not_bid, ["25"])

    // That bid was the player's own.
    no_such_bid = "No rival has bid 12 this round."
    check_reply(["", "12 lean"], leaning_turn, "think 12", no_such_bid, ["c"], seed: 10)
  })
}

test "a limit that can't be read gets advice" with scenarios {
  with_game(() => {
    for line in ["think botan=6", "think botan=3-1", "think botan="] {
      check_reply([""], first_turn, line, bowls_advice, ["c"])
    }

    check_reply([""], first_turn, "think you=5", rivals_advice, ["c"])
  })
}

test "a round that hasn't begun can't be recalled, even if it has been dealt" with scenarios {
  with_game(() => {
    advice = "There's been no such round."
    check_reply([], first_pause, "recall 1", advice, [""])
    check_reply([""], first_turn, "recall 2", advice, ["c"])
    for number in ["0", "2", "3", "16", "9223372036854775807", "99999999999999999999"] {
      check_reply(["", "x 16"], second_pause, "recall {number}", advice, [""])
    }
  })
}

test "recall needs one rival or one round" with scenarios {
  with_game(() => {
    advice = `Name a rival or a round, as in "recall kumo" or "recall 2".`
    for line in ["recall", "recall 1 2", "recall kumo 1"] {
      check_reply(["", "x 16"], second_pause, line, advice, [""])
    }

    for line in ["recall -1", "recall +1", "recall stew"] {
      check_reply(["", "x 16"], second_pause, line, rivals_advice, [""])
    }
  })
}
