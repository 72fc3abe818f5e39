# Reviews

## 2027-01-06, at 6c10c46: no bug found

### What I tried
All of it was on the built program.
- 2,000 whole games (24,405 rounds) of wild, cautious and well-read play, with negative seeds and
  the largest and smallest. 1,166 reached round 15, and 573 ended in a tie. A separate model checked
  each slide, reveal, habit, towel count, opener and winner, and each rival's belief and call in
  exact fractions. No line passed 80 columns, and no answer took over 0.03 s.
- At every prompt of those games, `recall` of a rival and of past, present and future rounds. At
  every turn, `think` with random mixes of words, each suspicion that it suggested, and, after a
  bid, a refused bid and challenge. Each game went the same way when replayed with just its moves,
  and CRLF line ends.
- The ticket's cases 1 to 4, and odd lines: `r 01`, `r +1`, `r -1`, `r you`, numbers around 2^63 and
  2^64, a wide digit, a NUL, bad UTF-8, no last newline, and lines of about 20 MB (0.2 s for two).
- Bad options, a closed input, a folder as input, a full disk as output, and the game piped into
  itself.

### For the owner to decide
These look deliberate, so I don't count them as bugs.
1. **The round being played is recalled only in part.** `--seed 3`, Enter, `r 1` gives "Round 1 so
   far: you ate 5." and `?` under True and Leaning. The ticket asks for everyone's bowls "for any
   round that has begun", but that would hand the player a right call at every turn. It's the open
   question in NOTES.md, and I'd keep it as it is.
2. **The last round can never be recalled in full,** since no prompt follows the ending. With
   `--seed 3`, Enter and `25` four times over, a following `r 4` gets no answer. That round's reveal
   is just above the ending, but earlier rounds can't be looked up then either.
3. **Kumo's hiccup means that he believes his bid, not that it's true.** SPEC.md says "truthful".
   With `--seed 10`, Enter, `12 lean`, `19`, he hiccups at 17 when 15 were eaten. In my games, 18 in
   100 hiccups came with a false bid, so True in `recall 2` won't teach his habit, though Believed
   in `recall kumo` will. The ticket's cases 3 and 4 accept this.
4. **His habit often can't be learned in one game.** He hiccuped on 90 in 100 bids, and in 792 of
   the 2,000 games he never bid without one. SPEC.md says that habits "stay learnable", and NOTES.md
   takes that to mean over several games.

## 2027-01-06, at 601d4f9: a second look, and no bug found

### What I tried
All of it was on the built program, where the review above didn't look.
- The ticket's cases 5 and 6, and inputs from cases 1 to 7 of the two earlier tickets, on calling the
  total and on naming the bid in a challenge.
- "Every seed deals and plays as before." 2,800 whole games (32,336 rounds) print the same after the
  greeting as on a build from before `recall 2` (24645d5). Up to the first call or the ending, and
  apart from the prompts, they also match a build from before calls (2a8b923).
- Cheap ways to win, in 400 of those games each: always challenging, calling the last bid, raising
  by one with or without a lean, jumping, and judging by my own lunch alone. None won over 1 in 100.
  In 11,289 challenges, no rival doubted a bid that his own view showed must be true.
- The deal, over 80,000 seeds. I found no bias in lunches or seats, and no link between neighboring
  seeds, between the first two rounds, or between the speaking order and anyone's bowls.
- A pseudo-terminal: prompts showing before input, erasing, an arrow key, typing ahead, a move typed
  twice, stopping and resuming, Ctrl-C, and Ctrl-D at a prompt and in mid-line. Also two idle minutes
  on a pipe, and 100 games with no seed, each replayed from the seed that it printed.
- `think` before any bid and with all four rivals limited, bowls that would wrap to 3 at 2^32 or
  2^64, `1_6`, `0x10`, parts of names, Unicode spaces and a byte order mark.

### For the owner to decide
None of these breaks a stated rule, so I don't count them as bugs.
1. **A rival calls even when a challenge can't lose, and even on his last towel.** With `--seed 523`
   and Enter, Tetsu's view allows only 14 or 15, and the bid is 16. He calls 15 and gets wet. That
   happened in 164 of 13,101 calls, and four times it took the caller's last towel. The rule of
   three chances in four requires it, though SPEC.md says that the wrestlers "keep their skill".
2. **The suspicions that `think` suggests often leave out the real total.** With `--seed 10`, Enter,
   `12 lean`, `think`, the only suggestion is `think 16`, which gives just 16. Fifteen were eaten,
   since Tetsu leaned too. At the first turn of round 1, every suggestion missed in 26 of 100 answers
   that had any. They're only called "the simplest", but nothing there points to `think any`.
3. **A player who knows the habits nearly always wins.** Reading the seal and all four habits, and
   calling at even odds or better, won 89 in 100 of 400 games, counting a tie as a share. Rivals
   don't read each other's gestures, as NOTES.md says.
4. **Ctrl-C loses the seed.** It's printed only at the ending, `quit` or the end of the input, so a
   game begun without `--seed` and interrupted can't be replayed.
