// What the player is told as the game starts. `help` repeats the rules.

pub const welcome = """
  WHO ATE THE STEW

  Your sumo stable has drifted off on an ice floe, with one pot of stew and a
  sleeping seal. The pot is now nearly empty. Everyone looks very innocent.

  """

pub const rules = """
  Everyone ate from 1 to 5 bowls, and you know only your own. In turn, bid that
  AT LEAST so many were eaten in all, higher each time, or challenge the last
  bid. Whoever is wrong goes into the sea, and uses up a towel. When someone's
  towels run out, or after round 15, the driest wrestler wins. A tie is shared.

  Once someone has bid, you may instead call the EXACT total, whatever the bid.
  A right call wins a fresh towel, and the last bidder goes into the sea if his
  bid was too high. After a wrong call, only the caller goes in. Whoever got wet
  opens the next round, or the caller if nobody did. Your rivals may call too.

  After each bid the ring circles one place, and the floe rocks on its keel. You
  all weighed the same before lunch, so the sleeping seal slides toward the
  heavier pair: one foot for each bowl of difference.

  Once a round, anyone may secretly lean outward as he bids. For the rest of
  that round he weighs one bowl more, though it doesn't count as eaten. Your
  rivals read the seal well, and remember who leans. Each has a habit, too.

    12             bid that at least 12 bowls were eaten
    12 lean        bid, and secretly start to lean
    challenge (c)  doubt the last bid ("challenge it" does too)
    exactly 16     call the exact total ("x 16" does too)
    think (t)      work out the total from the seal, if no rival is leaning
    think kumo 14  the same, if Kumo leaned from his first bid, and so did
                   whoever bid 14
    think any      the same, if each rival that you haven't suspected may have
                   leaned from any one of his bids, or not at all
    think botan=4  the same, if Botan ate 4 bowls. A range works too, and all
                   these words mix in any order: "think any kumo botan=1-3"
    recall kumo    list how a rival bid in earlier rounds, to spot his habit
    recall 2       look up round 2: the bowls, the bids and the seal. Your
                   rivals' bowls and leans stay secret until it ends
    help, quit
  """
