import ./game { Manner }
import ./round { Round }
import ./stable { everyone }

test "each of a rival's bids is listed with what lay behind it" {
  var play = Round([1, 5, 4, 3, 2])
  for amount in [5, 6, 8, 9, 10, 11, 12, 16] { play.bid(amount, amount == 8) }
  var manners = List.filled(8, Manner { gesture: none, believed: false })
  manners[2] = Manner { gesture: :hiccup, believed: true }

  expect recall([Record { order: everyone, secrets: play.challenge(), manners }], :kumo)[1..] == [
    "What you have seen of Kumo:",
    "  Round  Ate  Bid          Believed  Leaning  Manner",
    "  1      4    8, up 2      yes       began    He hiccups.",
    "  1      4    16, up 4     no        still    -",
  ]
}

expect recall([], :botan) == ["Botan hasn't bid in a finished round yet."]
