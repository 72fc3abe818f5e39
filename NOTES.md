# Notes

## Rules that must always hold
1. The seal never lies: each slide follows from the real bowls, places and leans.
2. What I'm told of a round is true. After a challenge or a call I'm shown every bowl, place and
   lean, just as they were, and everything that `recall` says of a round is true of that round.
3. Secrets are kept until the round ends. A rival bids, challenges and calls knowing only his own
   lunch and lean, and what everyone has seen. Only the bids, the seal and the habits tell me
   anything of his secrets: `think`, `recall` and advice never draw on them.
4. A rival's habit never fails and never changes, so I can learn it over several games.
5. My towels, like everyone's, are four, plus my right calls, less my dunkings. I'm dunked only for
   my own false bid, wrong challenge or wrong call.
6. Bids only go up, and nobody leans twice in a round.
7. The wrestlers play well and stay courteous, whether they're winning or losing.
8. No game goes past round 15.
9. The win goes to whoever has the most dry towels, and never to the one who ran out.
10. The game never points me to a move that I can't make. Each move that a prompt offers is accepted
    when I type it as shown: `bid` with the lowest number offered, `challenge` with the number
    named, or `exactly` with any number offered. Advice never urges a kind of move (a bid, a lean, a
    challenge or a call) that I can't make at that prompt.
11. I never challenge a bid other than the one I named.
12. Looking up a round costs me nothing, and nor does a line that's refused or isn't understood. The
    same prompt follows, and the game goes on just as if I hadn't typed it.
13. Plain `think any` always includes the real total and everyone's real bowls.

## Other rules that a player would notice

### The rivals
- The habits: Genzo leans after a modest bid, and starts after no other. Kumo hiccups when he
  believes his bid. Botan pats his belly as he bids if he ate 4 or 5 bowls. Tetsu hums as he bids
  whenever he's leaning.
- A modest bid raises by one, or opens at 12 or less.
- Kumo is "truthful" when he believes his bid: he puts its chance at a half or better. He may be
  wrong, so a hiccup can come with a false bid.
- A habit needn't be learnable within each game. Kumo may go a whole game without a bluff.
- A player who knows all the habits should usually win.
- Tetsu starts to lean on half his chances. Kumo and Botan do on half their bluffs, with no sign.
- Rivals don't read each other's gestures. They do give bids some credit, and remember who has
  leaned in this game.
- A rival may jump to any bid that he gives a fair chance, even 25, when a lower one would be safer.
- A rival who is sure enough to call does so after any bid, even 25, and even if a challenge can't
  lose.
- After a challenge or a call, rivals own up to the bids that they didn't believe.

### A round
- A rival opens the first round. The seats after the opener's are shuffled each round.
- A short round may end before my turn.
- The wrestler on the keel doesn't tip the floe, even if he's leaning.
- A call shows no gesture and doesn't move the ring. The bids of a called round count in `recall`
  and in what rivals remember of leans. The call itself isn't a bid, and doesn't.
- If nobody has run out of towels by the end of round 15, nobody is said to have.

### Reading a line
- A line of nothing but spaces is the same as Enter, which isn't understood during a round.
- The end of the input is the same as `quit`.
- Only `exactly` and `x` make a call, so `call 25` isn't understood.
- A number is digits alone, so `challenge -7` isn't understood, `x -7` is asked to name the total,
  and `think botan=+4` gets the advice on bowls.

### Advice
- A line that isn't understood is pointed to `help`, and to Enter before a round, to a bid when I'm
  to open, to a challenge after a bid of 25, and otherwise to a bid or a challenge.
- A bid that's too low is told so, even if it has a second lean. After a bid of 25 it's told to
  challenge or call, and not to go higher.
- `lean` alone is told the first of these that's true: the round hasn't begun, no bid is higher than
  the 25 that was bid, I'm already leaning, or a lean goes with a bid.
- A challenge that names a number from 5 to 25 other than the last bid, even an earlier bid, is told
  the last bid. Before the round or its first bid, it's answered as a plain `challenge` is. A number
  outside 5 to 25 always gets the advice on that range.
- A call before the round or its first bid, or outside 5 to 25, is refused as a challenge is. A call
  with anything but one number is asked to name the total once someone has bid. Until then, it's
  told that the round hasn't begun, or that nobody has bid.
- Before a round, a `think` with a faulty word, such as `botan=6`, is told of its fault. Any other
  `think` is told that the round hasn't begun.

### `think` and `recall`
- In `think any`, a rival whom I suspect has leaned from just the bid that I suspect.
- If I suspect a rival twice, his earlier bid counts. I can't suspect a bid of my own.
- In `think`, a limit's name is checked before its bowls, and its rival needn't have bid. With `any`
  or a limit, if no lunch fits, it says "Nothing fits all of that."
- Until I press Enter for a round, `recall` says there's been no such round.
- In the round that's being played, True is `?` even for a bid that I could work out. Before its
  first bid, `recall` shows the heading and no rows.
