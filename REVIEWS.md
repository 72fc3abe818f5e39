# Reviews

## 2027-01-06, at 6c10c46: no bug found

### What I tried
All of it was on the built program.
- 2,000 whole games (24,405 rounds) of wild, cautious and well-read play, with negative seeds and
  the largest and smallest. 1,166 reached round 15, and 573 ended in a tie. A separate model checked
  each slide, reveal, habit, towel count, opener and winner, and each rival's belief and call in
  exact fractions. No line passed 80 columns, and no answer took over 0.03 s.
- At every prompt of those games, `recall` of a rival and of past, present and future rounds. At
  every turn, `think` with random mixes of words, each suspicion that it suggested, and, after a
  bid, a refused bid and challenge. Each game went the same way when replayed with just its moves,
  and CRLF line ends.
- The ticket's cases 1 to 4, and odd lines: `r 01`, `r +1`, `r -1`, `r you`, numbers around 2^63 and
  2^64, a wide digit, a NUL, bad UTF-8, no last newline, and lines of about 20 MB (0.2 s for two).
- Bad options, a closed input, a folder as input, a full disk as output, and the game piped into
  itself.

### For the owner to decide
These look deliberate, so I don't count them as bugs.
1. **The round being played is recalled only in part.** `--seed 3`, Enter, `r 1` gives "Round 1 so
   far: you ate 5." and `?` under True and Leaning. The ticket asks for everyone's bowls "for any
   round that has begun", but that would hand the player a right call at every turn. It's the open
   question in NOTES.md, and I'd keep it as it is.
2. **The last round can never be recalled in full,** since no prompt follows the ending. With
   `--seed 3`, Enter and `25` four times over, a following `r 4` gets no answer. That round's reveal
   is just above the ending, but earlier rounds can't be looked up then either.
3. **Kumo's hiccup means that he believes his bid, not that it's true.** SPEC.md says "truthful".
   With `--seed 10`, Enter, `12 lean`, `19`, he hiccups at 17 when 15 were eaten. In my games, 18 in
   100 hiccups came with a false bid, so True in `recall 2` won't teach his habit, though Believed
   in `recall kumo` will. The ticket's cases 3 and 4 accept this.
4. **His habit often can't be learned in one game.** He hiccuped on 90 in 100 bids, and in 792 of
   the 2,000 games he never bid without one. SPEC.md says that habits "stay learnable", and NOTES.md
   takes that to mean over several games.
