// The wrestlers, and the habits that give them away.
import ./view { Bowls, Total, View }

pub table Rival | title: Str {
  genzo         | "Genzo"
  kumo          | "Kumo"
  botan         | "Botan"
  tetsu         | "Tetsu"
}

pub type Wrestler = you | rival(Rival)

pub const everyone: [Wrestler; 5] = [
  :you,
  :rival(:genzo),
  :rival(:kumo),
  :rival(:botan),
  :rival(:tetsu),
]

// Returns his position in `everyone`.
pub fn Wrestler.index(self) -> Int {
  claim 0 <= result < 5 and everyone[result] == self

  match self {
    :you => 0
    :rival(rival) => 1 + Int(rival)
  }
}

pub type Gesture = hiccup | belly_pat | hum

// What's in a rival's mind as he bids. None of it is anyone else's secret.
pub data Mind {
  bowls: Bowls,
  is_modest: Bool,
  believes: Bool,    // He puts the bid's chance at a half or better.
  is_leaning: Bool,  // He began on an earlier bid.
  has_whim: Bool,    // A coin toss, for those who lean when they feel like it.
}

const modest_opening = 12
const big_lunch = 4

pub fn is_modest(seen: View, amount: Total) -> Bool {
  last = seen.bids.last() else return amount <= modest_opening
  amount == last.amount + 1
}

pub fn Rival.starts_lean(self, mind: Mind) -> Bool {
  if mind.is_leaning { return false }
  match self {
    :genzo => mind.is_modest
    :kumo | :botan => mind.has_whim and not mind.believes
    :tetsu => mind.has_whim
  }
}

// Returns what everyone sees him do as he bids.
pub fn Rival.gesture(self, mind: Mind) -> Gesture? {
  match self {
    :kumo if mind.believes => :hiccup
    :botan if mind.bowls >= big_lunch => :belly_pat
    :tetsu if mind.is_leaning or @starts_lean(mind) => :hum
    :genzo | :kumo | :botan | :tetsu => none
  }
}
