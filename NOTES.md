# Notes

## Open questions about the spec
- Should `call 25` be a call? After a bid of 25 I'm advised to "call the total", but only `exactly`
  and `x` do that, as the prompt shows. For now `call 25` isn't understood.
- Should a faulty `think` before a round be told that the round hasn't begun? For now
  `think botan=6` is told how to give the bowls, though `think botan=4` is then refused. It isn't a
  move, so rule 16 doesn't cover it.

## Rules that must always hold
1. The seal never lies: each slide follows from the real bowls, places and leans.
2. After a challenge or a call I'm shown every bowl, place and lean, just as they were.
3. Rivals never peek: they know their own lunch and lean, and what everyone has seen.
4. A rival's habit never fails and never changes, so I can learn it over several games.
5. My towels, like everyone's, are four, plus my right calls, less my dunkings. I'm dunked only for
   my own false bid, wrong challenge or wrong call.
6. Bids only go up, and nobody leans twice in a round.
7. The wrestlers play well and stay courteous, whether they're winning or losing.
8. Until a round ends, only the bids, the seal and the habits tell me anything of a rival's secrets.
9. The win goes to whoever has the most dry towels, and never to the one who ran out.
10. Each move that a prompt offers me is accepted when I type it as shown: `bid` with the lowest
    number offered, `challenge` with the number named, or `exactly` with any number offered.
11. I never challenge a bid other than the one I named, and a refused challenge costs me nothing.
12. Plain `think any` always includes the real total and everyone's real bowls. Neither `think` nor
    a rival's call draws on anyone else's secrets.
13. No game goes past round 15.
14. Everything that `recall` tells me of a round is true of that round.
15. Looking up a round costs me nothing. The same prompt follows, and the game goes on just as if I
    hadn't asked.
16. Advice never tells me to make a kind of move (a bid, a lean, a challenge or a call) that I can't
    make at that prompt.
17. A line that's refused or isn't understood costs me nothing, and its answer tells me nothing of a
    rival's secrets.

## Other rules that a player would notice
- The habits: Genzo leans after a modest bid, and starts after no other. Kumo hiccups when he
  believes his bid. Botan pats his belly as he bids if he ate 4 or 5 bowls. Tetsu hums as he bids
  whenever he's leaning.
- Kumo is "truthful" when he believes his bid: he puts its chance at a half or better. He may be
  wrong, so a hiccup can come with a false bid.
- A habit needn't be learnable within each game. Kumo may go a whole game without a bluff.
- A player who knows all the habits should usually win.
- A modest bid raises by one, or opens at 12 or less.
- A lean starts with one of the leaner's own bids, and is held until the round ends.
- Tetsu starts to lean on half his chances. Kumo and Botan do on half their bluffs, with no sign.
- Rivals don't read each other's gestures. They do give bids some credit, and remember who has
  leaned in this game.
- A rival may jump to any bid that he gives a fair chance, even 25, when a lower one would be safer.
- After any bid, even 25, the rival whose turn it is calls just when his odds give one total three
  chances in four or better, and he names that total. He does so even if a challenge can't lose.
- After a challenge or a call, rivals also own up to the bids that they didn't believe.
- A call takes no lean, shows no gesture and doesn't move the ring. The bids of a called round count
  in `recall` and in what rivals remember of leans. The call itself isn't a bid, and doesn't.
- A rival opens the first round. Whoever got wet opens the next, or the caller if nobody did. The
  other seats are shuffled each round.
- A short round may end before your turn.
- The game ends when anyone's last towel is wet, or after round 15. If nobody ran out, nobody is
  said to have. A tie for the most dry towels is a shared win.
- The wrestler on the keel doesn't tip the floe, even if he's leaning.
- A challenge that names any other number from 5 to 25, even an earlier bid, is told the last bid.
  Before the round or its first bid, it's answered as a plain `challenge` is. A number outside 5 to
  25 always gets the advice on that range.
- A call before the round or its first bid, or outside 5 to 25, is refused as a challenge is. A call
  with anything but one number is asked to name the total once someone has bid. Until then, it's
  told that the round hasn't begun, or that nobody has bid.
- A line that isn't understood is pointed to `help`, and to Enter before a round, to a bid when I'm
  to open, to a challenge after a bid of 25, and otherwise to a bid or a challenge.
- `lean` alone is told the first of these that's true: the round hasn't begun, no bid is higher than
  the 25 that was bid, I'm already leaning, or a lean goes with a bid.
- A bid that's too low is told so, even if it has a second lean. After a bid of 25 it's told to
  challenge or call, and not to go higher.
- A number is digits alone, so `challenge -7` isn't understood, `x -7` is asked to name the total,
  and `think botan=+4` gets the advice on bowls.
- In `think any`, a rival whom I suspect has leaned from just the bid that I suspect. Each lunch
  counts once.
- In `think`, a limit's name is checked before its bowls, and its rival needn't have bid. With `any`
  or a limit, if no lunch fits, it says "Nothing fits all of that." and suggests no suspicions.
- A round begins when I press Enter for it. Until then, `recall` says there's been no such round.
- The round that's being played keeps its secrets in `recall`, and True is `?` even for a bid that I
  could work out. Before its first bid, `recall` shows the heading and no rows.
- The game waits for Enter before each round. The end of the input is the same as `quit`.
