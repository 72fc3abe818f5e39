# Notes

## Open questions about the spec
None.

## Rules that must always hold
1. The seal never lies: each slide follows from the real bowls, places and leans.
2. After a challenge I'm shown every bowl, place and lean, just as they were.
3. Rivals never peek: they know their own lunch and lean, and what everyone has seen.
4. A rival's habit never fails and never changes, so I can learn it over several games.
5. Whoever was wrong about the bid loses one towel, and nobody else loses any.
6. Bids only go up, nobody leans twice in a round, and a line that's refused costs me nothing.
7. The wrestlers play well and stay courteous, whether they're winning or losing.
8. Before a challenge, only the bids, the seal and the habits tell me anything of a rival's secrets.
9. The win goes to whoever has the most dry towels, and never to the one who ran out.
10. Each move that a prompt offers me is accepted when I type it as shown: `bid` with the lowest
    number offered, or `challenge` with the number named.
11. I never challenge a bid other than the one I named, and a refused challenge costs me nothing.

## Other rules that a player would notice
- The habits: Genzo leans after a modest bid, and starts after no other. Kumo hiccups when he
  believes his bid. Botan pats his belly as he bids if he ate 4 or 5 bowls. Tetsu hums as he bids
  whenever he's leaning.
- Kumo is "truthful" when he believes his bid: he puts its chance at a half or better. He may be
  wrong, so a hiccup can come with a false bid.
- A habit needn't be learnable within each game. Kumo may go a whole game without a bluff.
- A modest bid raises by one, or opens at 12 or less.
- A lean starts with one of the leaner's own bids, and is held until the round ends.
- Tetsu starts to lean on half his chances. Kumo and Botan do on half their bluffs, with no sign.
- Rivals don't read each other's gestures. They do give bids some credit, and remember who has
  leaned in this game.
- A rival may jump to any bid that he gives a fair chance, even 25, when a lower one would be safer.
- After a challenge, rivals also own up to the bids that they didn't believe.
- A rival opens the first round, and the loser opens the next. The other seats are shuffled each
  round.
- A short round may end before your turn.
- The game ends when anyone's last towel is wet, and a tie for the most dry ones is a shared win.
- The wrestler on the keel doesn't tip the floe, even if he's leaning.
- A challenge that names any other number from 5 to 25, even an earlier bid, is told the last bid.
  Before the round or its first bid, it's answered as a plain `challenge` is. A number outside 5 to
  25 always gets the advice on that range.
- A number is digits alone, in a challenge as in a bid, so `challenge -7` isn't understood.
- The game waits for Enter before each round. The end of the input is the same as `quit`.
