# Who Ate the Stew

Your sumo stable is adrift on an ice floe, and everyone has been at the stew. Bluff against four
wrestlers about how much was eaten, while a sleeping seal gives you all away. It's a terminal game
that reads and prints whole lines.

    stet build
    tmp/main             # a new game
    tmp/main --seed 3    # the same seed and moves give the same game

## How to play
Everyone ate 1 to 5 bowls, and you know only your own. In turn, bid that *at least* so many were
eaten in all, or challenge the last bid. Whoever is wrong goes into the sea and uses one of four
towels. When someone runs out, or after round 15, the driest wrestler wins. A tie is shared.

Once someone has bid, you may instead call the *exact* total, from 5 to 25, whatever the last bid. A
call takes no lean, and ends the round. If you're right you win a fresh towel, with no limit, and
the last bidder goes into the sea if his bid was too high. If you're wrong, you alone go in. Whoever
got wet opens the next round, or the caller if nobody did. Your rivals call too, when they feel
sure, so a good lean can fool one into the sea.

After each bid the ring circles, and the seal slides toward the heavier pair, a foot for each bowl:

    Botan: "I say 10, as a compliment to the cook."
        The ring circles. The seal slides 4 feet west, toward you and Botan.
          you + Botan [......@<<<|..........] Tetsu + Kumo   (keel: Genzo)

So you and Botan had four more bowls than Tetsu and Kumo, unless Botan is leaning. A lean fakes one
bowl for the rest of the round. When the round ends, every tip is shown again with the truth.

| Type | To |
|-|-|
| `16` | bid that at least 16 bowls were eaten |
| `16 lean` | bid, and secretly start to lean |
| `challenge`, `c` or `doubt` | doubt the last bid, with or without `it` after the word |
| `challenge 15` | the same, but only if the last bid is 15 |
| `exactly 16` or `x 16` | call the exact total |
| `think` or `t` | work out the total from the seal, supposing that no rival leans |
| `think kumo 13` | the same, if Kumo leaned from his first bid, and so did whoever bid 13 |
| `think any` | the same, if each rival you haven't suspected may have leaned from any one bid, or not at all |
| `think botan=4` | the same, if Botan ate 4 bowls, or with `botan=1-3`, from 1 to 3 |
| `recall kumo` | list a rival's past bids, to spot his habit |
| `recall 2` or `r 2` | look up round 2: everyone's bowls, and each bid with its truth, lean, slide and manner |
| `help`, `quit` | see the rules, or leave |

The words after `think` mix in any order, as in `think any kumo botan=1-3`, and all apply together.
It counts each lunch that fits once. Without `any` or a limit on bowls, if no lunch fits, it
suggests the simplest suspicions that would. Those can all miss the real total, so it then points to
`think any`, which always includes it.

`recall 2` works at any prompt once round 2 has begun, and costs you nothing. While that round is
still being played, it shows only your own bowls, with `?` for each bid's truth and a rival's lean.

Each rival has a habit that's the same in every game. NOTES.md gives them away.

No prompt follows the ending, so nothing can be recalled then. The ending and `quit` both print the
game's seed, so that you can replay it. Ctrl-C stops the game at once, without printing its seed.

## What's proved
These rules are proved of what the game records and works out. Reading your line as a command, and
putting the right names and numbers into the printed text, are only tested. The proofs don't rule
out a crash.

- **The seal.** Each slide follows from the real bowls, places and leans. The ring moves one place
  with each bid.
- **The reveal.** When anyone challenges or calls, the round is recorded with its real bowls, seats,
  leans, slides and gestures. Earlier rounds stay as they were.
- **Bids.** Bids only go up. A wrestler starts to lean only as he bids, and at most once a round.
- **Your moves.** On your turn, a bid that keeps those rules is accepted and recorded as you made
  it. Once someone has bid, so is any call from 5 to 25, and a challenge that names the last bid or
  none. You never challenge a bid other than the one you named, and no move is made for you.
- **Asking is free.** A line that's refused, or a command that isn't a move, such as `think`, leaves
  the game as it was. After you look up a round, the prompt is the same too.
- **Towels.** Each wrestler has four, plus his right calls, less his dunkings. He's dunked only for
  his own false bid, wrong challenge or wrong call, and a wrong call dunks nobody else. A bid that
  equals the total is true. Whoever got wet opens the next round, or the caller if nobody did.
- **The end.** No game goes past round 15. It counts as over just when that round is done or someone
  has no towel, and its winners are just those with the most towels. That the boat comes at that
  moment, and that those winners are announced, is only tested.
- **No peeking.** To choose a move, a rival is handed only his own seat, lunch and lean, the bids
  and slides, how often everyone has leaned in finished rounds, and a source of random numbers.
  Counting those leans, and that no secret gets into the random numbers, are only tested.
- **A rival's move.** He chooses once a turn. His move is legal, follows his habit, and is recorded
  as he chose it. Kumo and Botan start to lean only on bids that they don't believe.
- **A rival's odds.** Once someone has bid, he calls just when his odds give a total three chances
  in four or better, and he names that total. He believes his bid just when they give it a half or
  better. He never raises to 25 if they make that likelier to lose than a challenge. That the odds
  are right is only tested.
- **`think any`.** With no other word, its search finds the lunch that was really eaten. That the
  answer reports what was found, and that every lunch found fits the seal, are only tested.
- **Recalling a round.** A round that hasn't begun isn't shown. A finished one has a row for each
  bid, in order, made from that bid's real record. True is `yes` just when the bowls reach the bid,
  and Leaning is right. What the other columns say, such as the size of a raise or the seal's
  direction, is only tested. So are the first line, apart from its way of sorting, and the rows of
  the round that's being played.
- **Your rivals' secrets.** The words for a round's opening, a bid, a tip and the prompt, and what
  `think` and `recall` work out, depend only on what you've seen and your own lunch and lean. So
  does the whole answer to a line that can't be read as a command, apart from Enter before a round.
  That nothing else is printed with the others, and that refusing a move or a suspicion gives
  nothing away, is only tested.

## What's only tested
- **The printed text is true.** Whole games are read back, and each place, slide, habit, reveal,
  call and towel count is checked against the real round. Each final score that's possible without
  calls, and a few with them, is checked for who's named the winner. At every prompt of generated
  games, each round so far is recalled and checked against what was printed as it was played.
- **The prompt's moves work.** The lowest bid, the challenge, and the lowest and highest calls that
  a prompt offers are read from it and typed back, after each possible last bid and all through
  generated games.
- **Advice fits the moment.** Lines made of the game's words, numbers and nonsense are typed before
  a round, at an opening, after each possible last bid with and without your lean, and all through
  generated games. Each kind of move that the advice urges has to be accepted at that prompt. When
  `think` suggests what to type, one of its suggestions has to include the real total.
- **Nothing else leaks.** Through generated games, the hidden bowls and leans are swapped for others
  that fit, and neither a rival's move nor the answer to a line that makes no move may change. A
  move is answered with just its narration and the prompt.
- **Courtesy.** What the wrestlers say has to be a line in src/proofread/speech.txt, the narration
  has to use the words in src/proofread/words.txt, and every loser bows. That those lists are polite
  was only proofread, as were the help and most advice. A rude sentence made of listed words could
  pass.
- **The odds,** against a slow model in exact fractions, and counting past leans, the fairness of
  the deal, how often a rival leans on a whim, `think` with any mix of words, `recall kumo` and
  reading commands.
- **The rivals' skill.** Over a hundred simulated games each, three ways of playing that ignore the
  seal get more than their share of the dunkings, reading it draws level, and using the habits too
  gets fewer. A reader who also calls and leans ends with about as many towels as a rival.

That nobody moves out of turn or after the game's end is checked at run time.
