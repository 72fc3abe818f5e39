# Who Ate the Stew

Your sumo stable is adrift on an ice floe, and everyone has been at the stew. Bluff against four
wrestlers about how much was eaten, while a sleeping seal gives you all away. It's a terminal game
that reads and prints whole lines.

    stet build
    tmp/main             # a new game
    tmp/main --seed 3    # the same seed and moves give the same game

## How to play
Everyone ate 1 to 5 bowls, and you know only your own. In turn, bid that *at least* so many were
eaten in all, or challenge the last bid. Whoever is wrong goes into the sea and uses one of four
towels. When someone runs out, the driest wrestler wins.

After each bid the ring circles, and the seal slides toward the heavier pair, a foot for each bowl:

    Botan: "I say 10, as a compliment to the cook."
        The ring circles. The seal slides 4 feet west, toward you and Botan.
          you + Botan [......@<<<|..........] Tetsu + Kumo   (keel: Genzo)

So you and Botan had four more bowls than Tetsu and Kumo, unless Botan is leaning. A lean fakes one
bowl for the rest of the round. After a challenge, every tip is shown again with the truth.

| Type | To |
|-|-|
| `16` | bid that at least 16 bowls were eaten |
| `16 lean` | bid, and secretly start to lean |
| `challenge` or `c` | doubt the last bid |
| `think` or `t` | work out the total from the seal, supposing that no rival leans |
| `think kumo 13` | the same, if Kumo leaned from his first bid, and so did whoever bid 13 |
| `recall kumo` | list a rival's past bids, to spot his habit |
| `help`, `quit` | see the rules, or leave |

Each rival has a habit that's the same in every game. NOTES.md gives them away.

## What's proved
- Each slide that's recorded follows from the real bowls, places and leans, and a challenge hands
  over those same bowls, leans and slides. The ring moves one place with each bid.
- Bids only go up, a lean starts with the leaner's own bid and at most once a round, and a move
  that's refused changes nothing.
- A challenge costs whoever was wrong one towel, and nobody else any. An exact bid stands.
- To choose a move, a rival is handed only his own lunch and lean, the bids and slides, how often
  each wrestler has leaned before, and a source of random numbers.
- The move that he chooses is a legal one, and follows his habit. That the "belief" behind a habit
  matches his odds is only tested.

## What's only tested
- The printed text. Whole games are read back, and their slides, habits and towels are checked
  against their reveals.
- The odds, `think`, `recall`, reading commands, and who wins.
- The rivals' skill. Over a hundred simulated games each, three ways of playing that ignore the
  seal lose more than their share of rounds, reading it draws level, and using the habits too gets
  ahead.

That nobody moves out of turn or after the game's end is checked at run time. The wrestlers'
courtesy was only proofread.
