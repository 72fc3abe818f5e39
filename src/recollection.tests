import ./game { Manner }
import ./reckoning
import ./round { Round }
import ./stable { everyone }

test "each of a rival's bids is listed with what lay behind it" {
  var play = Round([1, 5, 4, 3, 2])
  for amount in [5, 6, 8, 9, 10, 11, 12, 16] { play.bid(amount, amount == 8) }
  var manners = List.filled(8, Manner { gesture: none, believed: false })
  manners[2] = Manner { gesture: :hiccup, believed: true }

  expect rival_history(
    [Record { order: everyone, secrets: play.close(:challenge), manners }],
    :kumo,
  )[1..]
    == [
      "What you have seen of Kumo:",
      "  Round  Ate  Bid          Believed  Leaning  Manner",
      "  1      4    8, up 2      yes       began    He hiccups.",
      "  1      4    16, up 4     no        still    -",
    ]
}

expect rival_history([], :botan) == ["Botan hasn't bid in a finished round yet."]

test "a row is read from the rival's own seat, in each round" (
  rival: Rival,
  lunches: [reckoning.Lunch; 2],
  shift: u8,
) {
  var past = List<Record>(), due = List<Text>()
  for index, lunch in lunches {
    var order = everyone
    seat = (shift + index) % 5
    order.swap(seat, stable.Wrestler.rival(rival).index())

    // Everyone bids twice. He alone believes his bids, and he leans from the second.
    var play = Round(lunch), manners = List<Manner>()
    for turn in 0..10 {
      play.bid(5 + 2 * turn, turn == seat + 5)
      manners.push(Manner { gesture: none, believed: turn % 5 == seat })
    }

    past.push(Record { order, secrets: play.close(:challenge), manners })
    step = if seat == 0 { "opening" } else { "up 2" }
    due.push("{index + 1} {lunch[seat]} {5 + 2 * seat}, {step} yes no -")
    due.push("{index + 1} {lunch[seat]} {15 + 2 * seat}, up 2 yes began -")
  }

  expect rival_history(past, rival)[3..].map(row => row.words().list().join(" ")) == due
}

test "a bid that's met exactly is true, a lean isn't a bowl, and the longest slide fits" {
  var play = Round([1, 5, 5, 3, 1])
  for amount in [5, 6, 7, 14, 15, 16] { play.bid(amount, amount is 6 | 7) }
  manners = List.filled(6, Manner { gesture: none, believed: false })
  record = Record { order: everyone, secrets: play.close(each(:challenge, :call(16))), manners }

  expect finished_round(15, record) == [
    "",
    "Round 15, hungriest first: Genzo 5, Kumo 5, Botan 3, you 1, Tetsu 1.",
    "  Who    Bid          True  Leaning  Seal    Manner",
    "  you    5, opening   yes   no       8 east  -",
    "  Genzo  6, up 1      yes   began    1 east  -",
    "  Kumo   7, up 1      yes   began    8 west  -",
    "  Botan  14, up 7     yes   no       7 west  -",
    "  Tetsu  15, up 1     yes   no       3 east  -",
    "  you    16, up 1     no    no       10 east -",
  ]
}
