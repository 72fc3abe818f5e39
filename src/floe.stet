// The ice: who stands where, and how far their weight sends the seal.
//
// The floe has a keel that runs north and south, so it only rocks east or west. The wrestlers all
// weighed the same before lunch, so only the stew and the leans can tip it.

pub const ring_size = 5

// A wrestler's position in a round's speaking order. Seat 0 opens the bidding.
pub type Seat = Int where 0 <= it < ring_size

// The places are in speaking order, from that of whoever speaks next. He always stands opposite
// the last bidder, so each tip weighs the two of them against each other.
pub table Place | eastward: Int {
  southeast     | 1
  northeast     | 1
  keel          | 0
  northwest     | -1
  southwest     | -1
}

// Returns who makes the bid with this index. A round's first bid is turn 0.
pub fn speaker(turn: Size) -> Seat { turn % ring_size }

// Returns where a seat stands once the bid of this turn is made and the ring has circled.
pub fn place_after(turn: Size, seat: Seat) -> Place {
  Place.all[(seat - turn - 1).floor_mod(ring_size)]
}

// How many bowls a wrestler seems to hold, counting a lean as one.
pub type Load = Int where 0 <= it <= 6

// Returns how many feet east the seal slides after the bid of this turn. West is negative.
pub fn slide_after(turn: Size, loads: [Load; ring_size]) -> Int {
  // The next two to speak are weighed against the bidder and the one before him.
  claim result
    == loads[(turn + 1) % 5] + loads[(turn + 2) % 5] - loads[turn % 5] - loads[(turn + 4) % 5]

  var feet = 0
  for seat in 0..ring_size { feet += place_after(turn, seat).eastward * loads[seat] }
  feet
}

// With each bid, everyone steps into the place of the one who speaks before him.
pub proof fn ring_circles_one_place(turn: u32, seat: Seat) {
  claim place_after(Int(turn) + 1, (seat + 1) % 5) == place_after(turn, seat)
}
