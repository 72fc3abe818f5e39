// What one wrestler may know while a round is being played.
import ./floe { Seat }

pub const min_bowls = 1
pub const max_bowls = 5
pub const min_total = min_bowls * floe.ring_size
pub const max_total = max_bowls * floe.ring_size

pub type Bowls = Int where min_bowls <= it <= max_bowls
pub type Total = Int where min_total <= it <= max_total

// A claim that at least `amount` bowls were eaten, and how far east the seal slid after it.
pub data Bid { amount: Total, slide: Int }

// The turn on which a wrestler began to lean, if he has. He holds it until the round ends.
pub type Lean = Size?

pub data View { seat: Seat, bowls: Bowls, lean: Lean, bids: List<Bid> }

// Returns the lowest amount that may be bid next, or none after the highest bid.
pub fn View.lowest_bid(self) -> Total? {
  last = @bids.last() else return min_total
  Total.of(last.amount + 1)
}

pub fn is_leaning(lean: Lean, turn: Size) -> Bool { lean is some(since) and since <= turn }
