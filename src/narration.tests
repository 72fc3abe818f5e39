import ./game { Manner, blank_manner }
import ./round { Round }

test "a tip says which way and how far, and draws it" {
  expect tip(everyone, 0, 3) == [
    "    The ring circles. The seal slides 3 feet east, toward Genzo and Kumo.",
    "      Tetsu + you [..........|>>@.......] Genzo + Kumo   (keel: Botan)",
  ]
  expect tip(everyone, 1, -1) == [
    "    The ring circles. The seal slides 1 foot west, toward you and Genzo.",
    "      you + Genzo [.........@|..........] Kumo + Botan   (keel: Tetsu)",
  ]
  expect track(0) == "..........@.........."
  expect track(-10) == "@<<<<<<<<<|.........."
}

test "a challenge shows every bowl, place and lean" {
  var play = Round([1, 5, 4, 3, 2])
  play.bid(12, false)
  play.bid(13, true)
  play.bid(16, false)
  manners: List<Manner> = [
    blank_manner,
    Manner { gesture: none, believed: true },
    Manner { gesture: none, believed: false },
  ]

  expect closing(Record { order: everyone, secrets: play.close(:challenge), manners }, 1).join("\n")
    == """

      Botan bows to Kumo. "I would love it to be 16. Shall we count?"

      Out come the bowls: you 1 + Genzo 5 + Kumo 4 + Botan 3 + Tetsu 2 = 15.

        Bid      | West                | Keel      | East                | Seal
        you 12   | Tetsu 2   you 1     | Botan 3   | Genzo 5   Kumo 4    | 6 east
        Genzo 13 | you 1     Genzo 5+1 | Tetsu 2   | Kumo 4    Botan 3   | level
        Kumo 16  | Genzo 5+1 Kumo 4    | you 1     | Botan 3   Tetsu 2   | 5 west

      Leaning (+1): Genzo from the bid of 13.
      Bluffing, with apologies: Kumo at 16.

      With 15 bowls eaten, the bid of 16 was too high.
      Kumo skids off the edge and skips twice, like a stone. Pip, pip, SPLOSH!
      He bows from the water. "I hope I didn't splash anyone." You all haul him back,
      and he has one dry towel fewer.
      """
}

// Returns what's told when the player opens with this bid on a lunch of 15, and Genzo calls.
fn called(bid: view.Total, total: view.Total) -> Lines {
  var play = Round([1, 5, 4, 3, 2])
  play.bid(bid, false)
  manners: List<Manner> = [blank_manner]
  closing(Record { order: everyone, secrets: play.close(:call(total)), manners }, 6)
}

test "a call is told with its verdict, its towel and its splash" {
  expect called(12, 15)[1] == `Genzo calls the total. "If these old eyes serve me, exactly 15."`
  expect called(12, 15).last_items(4) == [
    "With 15 bowls eaten, the bid of 12 stands.",
    "The call of exactly 15 was right.",
    `Genzo takes a fresh towel. "You are kind to an old man."`,
    "Nobody gets wet.",
  ]
  expect called(16, 15).last_items(5) == [
    "With 15 bowls eaten, the bid of 16 was too high.",
    "The call of exactly 15 was right.",
    `Genzo takes a fresh towel. "You are kind to an old man."`,
    "You skid the length of the floe and into the sea. PLOOSH!",
    "You bow from the water, and eight kind hands haul you back. One towel fewer.",
  ]
  expect called(16, 14).last_items(5)[..3] == [
    "With 15 bowls eaten, the bid of 16 was too high.",
    "The call of exactly 14 was wrong.",
    "Genzo skids into the sea with his hands folded, leaving hardly a ripple. Plip.",
  ]
}

expect listed(["a"]) == "a" and listed(["a", "b", "c"]) == "a, b and c"

const names: [Str; 5] = ["you", "Genzo", "Kumo", "Botan", "Tetsu"]
const positions = [0, 1, 2, 3, 4]

// Returns the ending, as one line, of a game that left everyone with these dry towels.
fn ending_with(towels: [Int; 5]) -> Text {
  var losers = List<Wrestler>(), callers = List<Wrestler>()

  // Whoever ran out has to lose last.
  for at in positions.sorted_by(at => -towels[at]) {
    for _ in towels[at]..4 { losers.push(everyone[at]) }
    for _ in 4..towels[at] { callers.push(everyone[at]) }
  }

  ending(game.after_losses(losers, callers)).join(" ")
}

fn check_ending(towels: [Int; 5], reason: Str) {
  text = ending_with(towels)
  counts = positions.map(at => "{names[at]} {towels[at]}")
  expect text.contains("Dry towels: {counts.join(", ")}. {reason}")
  expect text.contains("last dry towel") == towels.has(0)

  winners = positions.filter(at => towels[at] == towels.max()).map(at => "{names[at]}")
  announcements = [
    "You are the driest, and you win!",
    "You share the win! The driest are {listed(winners)}, and the last ladle",
    "The win and the last ladle of stew go to {listed(winners)}.",
  ]

  due = if winners == ["you"] { 0 } else if winners.has("you") { 1 } else { 2 }
  for at, announcement in announcements { expect text.contains(announcement) == (at == due) }
  expect text.count(" win") == 1
}

test "when someone runs out, the win goes to the driest, and the pot to him" {
  soaked = each(0..5)
  owner = if soaked == 0 { "your" } else { "{names[soaked]}'s" }

  // Code 0 leaves the others one towel each, which would take 16 rounds.
  for code in 1..256 {
    var towels = [0; 5]
    for step, unit in [1, 4, 16, 64] { towels[(soaked + 1 + step) % 5] = 1 + code / unit % 4 }
    check_ending(towels, "That was {owner} last dry towel.")
  }
}

test "when nobody runs out, the win goes to the driest after round 15" {
  towels = each([1; 5], [7; 5], [19, 4, 4, 4, 4], [1, 10, 10, 4, 4], [9, 9, 4, 1, 2])
  check_ending(towels, "After 15 rounds, everyone still has a dry towel")
}
