# Who Ate the Stew

Your sumo stable is adrift on an ice floe, and everyone has been at the stew. You bluff against four
wrestlers about how much was eaten, while a sleeping seal slides about on the tilting ice and gives
you all away. It's a game of bluff and deduction for one player, which runs in a terminal and reads
and prints whole lines.

    stet build
    tmp/main             # a new game
    tmp/main --seed 3    # the same seed and moves give the same game

## How to play
Everyone ate 1 to 5 bowls, and you know only your own. In turn, you each bid that *at least* so many
were eaten in all, higher each time, or challenge the last bid. Whoever is wrong goes into the sea
and uses one of four towels. When someone runs out, or after round 15, the driest wrestler wins. A
tie is shared.

Once someone has bid, you may instead call the *exact* total, from 5 to 25, whatever the last bid.
That ends the round. If you're right you win a fresh towel, however many you have, and the last
bidder goes into the sea if his bid was too high. If you're wrong, you alone go in. Whoever got wet
opens the next round, or the caller if nobody did.

After each bid the ring circles one place. Two wrestlers stand on each side of the floe and one on
its keel, and the seal slides toward the heavier pair, a foot for each bowl of difference.

Once a round, anyone may secretly lean as he bids, though not as he calls. A lean fakes one more
bowl for the rest of the round. Your rivals read the seal, and call when they feel sure, so a good
lean can fool one into the sea.

Each rival has a habit that's the same in every game. NOTES.md gives them away.

### A first round
Run `tmp/main --seed 3`, and press Enter to begin the round. You ate 5 bowls, and Botan opens:

    Botan: "I say 10, as a compliment to the cook."
        The ring circles. The seal slides 4 feet west, toward you and Botan.
          you + Botan [......@<<<|..........] Tetsu + Kumo   (keel: Genzo)

So you and Botan had four more bowls than Tetsu and Kumo, unless Botan is leaning. The other three
bid, and then it's your turn:

    > You ate 5. Bid 16 or more, challenge 15, exactly 5 to 25, or think.

Suppose that you suspect Tetsu and Genzo of leaning. Type `think tetsu genzo`, and the game does the
arithmetic:

    Suppose that Tetsu has leaned since bidding 13 and Genzo has leaned since
    bidding 15.
      Bowls: Botan 3, Tetsu 2, Kumo 2, Genzo 4, you 5
      Total:  16
      Ways:    1

Only one lunch fits, so type `exactly 16`. The bowls come out, every tip is shown again with the
truth, and you were right:

    With 16 bowls eaten, the bid of 15 stands.
    The call of exactly 16 was right.
    Four wrestlers applaud, and you take a fresh towel.
    Nobody gets wet.

    > Press Enter for round 2.

The game waits like this before each round.

### Commands
| Type | To |
|-|-|
| `16` | bid that at least 16 bowls were eaten |
| `16 lean` | bid, and secretly start to lean |
| `challenge`, `c` or `doubt` | doubt the last bid, with or without `it` after the word |
| `challenge 15` | the same, but only if the last bid is 15 |
| `exactly 16` or `x 16` | call the exact total |
| `think` or `t` | work out the total from the seal, supposing that no rival leans |
| `think kumo 13` | the same, if Kumo leaned from his first bid, and so did whoever bid 13 |
| `think any` | the same, if each rival you haven't suspected may have leaned from any one bid, or not at all |
| `think botan=4` | the same, if Botan ate 4 bowls, or with `botan=1-3`, from 1 to 3 |
| `recall kumo` | list a rival's past bids, to spot his habit |
| `recall 2` or `r 2` | look up round 2: everyone's bowls, and each bid with its truth, lean, slide and manner |
| `help`, `quit` | see the rules, or leave |

The words after `think` mix in any order, as in `think any kumo botan=1-3`, and all apply together.
It counts each lunch that fits once. Without `any` or a limit on bowls, if no lunch fits, it
suggests the simplest suspicions that would. Those can all miss the real total, so it then points to
`think any`, which always includes it.

`recall 2` works at any prompt once round 2 has begun, and costs you nothing. While that round is
still being played, it shows only your own bowls, with `?` for each bid's truth and a rival's lean.

No prompt follows the ending, so nothing can be recalled then. The ending and `quit` both print the
game's seed, so that you can replay it. Ctrl-C stops the game at once, without printing its seed.

## What's proved
`stet prove` shows that these rules hold in every game. They're about what the game records and
works out once your line has been read, and they don't rule out a crash.

- **The seal.** Each slide follows from the real bowls, places and leans. The ring moves one place
  with each bid.
- **The reveal.** When anyone challenges or calls, the round is recorded with its real bowls, seats,
  leans, slides and gestures. Earlier rounds stay as they were.
- **Bids.** Bids only go up. A wrestler starts to lean only as he bids, and at most once a round.
- **Your moves.** On your turn, a bid that keeps those rules is accepted and recorded as you made
  it. Once someone has bid, so is any call from 5 to 25, and a challenge that names the last bid or
  none. You never challenge a bid other than the one you named, and no move is made for you.
- **Asking is free.** Only a move that's accepted, or Enter before a round, changes the bids, the
  towels or the deal. After you look up a round, or a line is refused, the prompt is the same too.
- **Towels.** Each wrestler has four, plus his right calls, less his dunkings. He's dunked only for
  his own false bid, wrong challenge or wrong call, and a wrong call dunks nobody else. A bid that
  equals the total is true. Whoever got wet opens the next round, or the caller if nobody did.
- **The end.** No game goes past round 15. It counts as over just when that round is done or someone
  has no towel, and it counts as winners just those with the most towels.
- **No peeking.** To choose a move, a rival is handed only his own seat, lunch and lean, the bids
  and slides, a rate of leaning for each seat that's worked out from finished rounds, and a source
  of random numbers.
- **A rival's move.** He chooses once a turn. His move is legal, follows his habit, and is recorded
  as he chose it. Kumo and Botan start to lean only on bids that they don't believe.
- **A rival acts on his odds.** Once someone has bid, he calls just when his odds give a total three
  chances in four or better, and he names that total. He believes his bid just when they give it a
  half or better. He never raises to 25 if they make that likelier to lose than a challenge.
- **`think any`.** With no other word, its search finds the lunch that was really eaten.
- **Recalling a round.** A round that hasn't begun isn't shown. A finished one has a row for each
  bid, in order, made from that bid's real record. The word chosen for True is `yes` just when the
  bowls reach the bid, and the word chosen for Leaning is right.
- **Your rivals' secrets.** The words for a round's opening, a bid, a tip and the prompt, and what
  `think` and `recall` work out, depend only on what you've seen and your own lunch and lean. So
  does the whole answer to a line that isn't understood.

## What's only tested
`stet test --scripts` checks these on examples and generated games. None of them is proved.

- **Your line is read as the command that you meant.** Each command is tried in its several
  spellings, and with faulty words and numbers.
- **The printed text is true.** Whole games are read back, and each name, place, slide, habit,
  reveal, call and towel count is checked against the real round.
- **The ending comes on time and names the winners.** The boat has to appear just when the game is
  over. Each final score that's possible without calls, and a few with them, is checked for who's
  named the winner.
- **`recall` prints the truth.** At every prompt of generated games, each round so far is recalled,
  including the one that's being played. Its first line and all its columns are checked against what
  was printed during play. A rival's list of bids is checked against the rounds that he bid in.
- **`think` reports just the lunches that fit.** Its answer to any mix of words is compared with a
  slow model's.
- **The prompt's moves work.** The lowest bid, the challenge, and the lowest and highest calls that
  a prompt offers are read from it and typed back, after each possible last bid and all through
  generated games.
- **Advice fits the moment.** Lines made of the game's words, numbers and nonsense are typed before
  a round, at an opening, after each possible last bid with and without your lean, and all through
  generated games. Each kind of move that the advice urges has to be accepted at that prompt. When
  `think` suggests what to type, one of its suggestions has to include the real total.
- **Nothing else leaks.** Through generated games, the hidden bowls and leans are swapped for others
  that fit, and neither a rival's move nor the answer to a line that makes no move may change. A
  move is answered with just its narration and the prompt. The answer to a refused move or suspicion
  gives nothing away, and the rivals' random numbers say nothing about the deal.
- **Courtesy.** What the wrestlers say has to be a line in src/proofread/speech.txt, the narration
  has to use the words in src/proofread/words.txt, and every loser bows. That those lists are polite
  was only proofread, as were the help and most advice. A rude sentence made of listed words could
  pass.
- **The odds are right.** They're compared with a slow model in exact fractions. Other tests check
  how past leans are counted, that the deal is fair, and how often a rival leans on a whim.
- **The rivals' skill.** Over a hundred simulated games each, three ways of playing that ignore the
  seal get more than their share of the dunkings, reading it draws level, and using the habits too
  gets fewer. A reader who also calls and leans ends with about as many towels as a rival.

That nobody moves out of turn or after the game's end is checked on every move, as the game runs.
