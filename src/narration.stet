// Turns what happens into lines of text.
import unicode/wrapping
import ./floe { Place, Seat }
import ./game { Game, Order, Record, Spoken }
import ./stable { Wrestler, everyone }
import ./view
import ./voices

pub type Lines = List<Text>

const page_width = 79
const longest_slide = 10

pub fn wrapped(prose: Str) -> Lines {
  wrapping.at_spaces(prose, F64(page_width), word => F64(word.char_count()))
}

pub fn name(wrestler: Wrestler) -> Str {
  match wrestler {
    :you => "you"
    :rival(rival) => rival.title
  }
}

pub fn bowls(count: Int) -> Text { count.with_noun("bowl", "bowls") }

// Joins words as in "a, b and c".
pub fn listed(words: [Text]) -> Text {
  last = words.last() else return ""
  if words.size == 1 { last } else { "{words[..words.size - 1].join(", ")} and {last}" }
}

fn seat_at(turn: Size, place: Place) -> Seat {
  seats: [Seat; floe.ring_size] = [0, 1, 2, 3, 4]
  seats.first_where(seat => floe.place_after(turn, seat) == place) else panic("no place is empty")
}

fn towel_count(play: Game) -> Text {
  counts = everyone.map(wrestler => "{name(wrestler)} {play.towels_of(wrestler)}")
  "Dry towels: {counts.join(", ")}."
}

pub fn round_opening(play: Game) -> Lines {
  [
    "",
    "--- Round {play.past.size + 1} ".pad_end(page_width, '-'),
    towel_count(play),
    "Speaking order: {play.order.map(wrestler => "{name(wrestler)}").join(", ")}.",
    "You secretly ate {bowls(play.your_view().bowls)}.",
  ]
}

// Reports a bid, and the tip that follows it.
pub fn bid(play: Game, spoken: Spoken) -> Lines {
  amount = spoken.bid.amount
  var said = match play.order[floe.speaker(spoken.turn)] {
    :you => "You: \"At least {amount}.\""
    :rival(rival) => "{rival.title}: \"{voices.bid(rival, amount, play.past.size + amount)}\""
  }

  if spoken.gesture is some(gesture) { said.add(" {voices.gesture(gesture)}") }
  ["", said] + tip(play.order, spoken.turn, spoken.bid.slide)
}

// Not a word before the reveal depends on what's hidden from the player.
pub proof fn keeps_secrets(one: Game, other: Game, spoken: Spoken) {
  require one.looks_like(other)

  claim round_opening(one) == round_opening(other)
  claim bid(one, spoken) == bid(other, spoken)
}

fn tip(order: Order, turn: Size, slide: Int) -> Lines {
  names = Place.all.map(place => name(order[seat_at(turn, place)]))
  [southeast, northeast, keel, northwest, southwest] = names else panic("there are five places")
  feet = slide.abs().with_noun("foot", "feet")
  report = match slide.sign() {
    1 => "The seal slides {feet} east, toward {southeast} and {northeast}."
    -1 => "The seal slides {feet} west, toward {northwest} and {southwest}."
    else => "The floe lies level, and the seal snores on the keel."
  }

  west = "{northwest} + {southwest}".pad_start(13)
  east = "{southeast} + {northeast}".pad_end(13)
  ["    The ring circles. {report}", "    {west} [{track(slide)}] {east}  (keel: {keel})"]
}

// Draws the seal, as @, and his trail from the keel.
fn track(slide: Int) -> Text {
  var drawn = ""
  for foot in -longest_slide..=longest_slide {
    drawn.push(
      if foot == slide {
        '@'
      } else if foot == 0 {
        '|'
      } else if 0 < foot < slide {
        '>'
      } else if slide < foot < 0 {
        '<'
      } else {
        '.'
      }
    )
  }

  drawn
}

pub fn short_slide(slide: Int) -> Text {
  if slide == 0 { "level" } else if slide > 0 { "{slide} east" } else { "{-slide} west" }
}

// Reports a challenge or a call, all that it reveals, and any towel or splash.
pub fn closing(record: Record, round_number: Size) -> Lines {
  secrets = record.secrets
  helpings =
    List.filled_by(floe.ring_size, seat => "{name(record.order[seat])} {secrets.bowls[seat]}")
  [""]
    + wrapped(closing_words(record, round_number))
    + ["", "Out come the bowls: {helpings.join(" + ")} = {secrets.total()}.", ""]
    + replay(record)
    + [""]
    + confessions(record)
    + [""]
    + verdict(record, round_number)
}

fn closing_words(record: Record, pick: Size) -> Text {
  amount = record.secrets.last_amount()
  bidder = name(record.order[record.secrets.bidder()])
  match (record.closer(), record.secrets.closing) {
    (:you, :challenge) => "You bow to {bidder}. \"Forgive me, but I doubt it was {amount}.\""
    (:you, :call(total)) => "You call the total. \"By your leave, exactly {total}.\""
    (:rival(rival), :challenge) =>
      "{rival.title} bows to {bidder}. \"{voices.challenge(rival, amount, pick)}\""
    (:rival(rival), :call(total)) =>
      "{rival.title} calls the total. \"{voices.call(rival, total, pick)}\""
  }
}

fn verdict(record: Record, pick: Size) -> Lines {
  secrets = record.secrets
  standing = if secrets.bid_stands() { "stands" } else { "was too high" }
  var lines: Lines = [
    "With {bowls(secrets.total())} eaten, the bid of {secrets.last_amount()} {standing}.",
  ]

  if secrets.closing is :call(total) {
    lines.push(
      "The call of exactly {total} was {if secrets.is_right_call() { "right" } else { "wrong" }}."
    )
  }

  if record.right_caller() is some(caller) { lines += fresh_towel(caller, pick) }
  loser = record.loser() else return lines + ["Nobody gets wet."]
  lines + dunking(loser, pick)
}

// Shows each tip again, with everyone's place and real weight. A lean appears as +1.
fn replay(record: Record) -> Lines {
  var lines: Lines = [replay_row("Bid", ["East", "", "Keel", "West", ""], "Seal")]
  for turn, bid in record.secrets.bids {
    weights = Place.all.map(place => {
      seat = seat_at(turn, place)
      lean = if view.is_leaning(record.secrets.leans[seat], turn) { "+1" } else { "" }
      "{name(record.order[seat])} {record.secrets.bowls[seat]}{lean}"
    })

    bidder = name(record.order[floe.speaker(turn)])
    lines.push(replay_row("{bidder} {bid.amount}", weights, short_slide(bid.slide)))
  }

  lines
}

fn replay_row(bid: Str, by_place: [Text], slide: Str) -> Text {
  cells = by_place.map(cell => cell.pad_end(9))
  [southeast, northeast, keel, northwest, southwest] = cells else panic("there are five places")
  "  {bid.pad_end(8)} | {northwest} {southwest} | {keel} | {southeast} {northeast} | {slide}"
}

fn confessions(record: Record) -> Lines {
  var leans = List<Text>(), bluffs = List<Text>()
  for turn, bid in record.secrets.bids {
    seat = floe.speaker(turn)
    who = name(record.order[seat])
    if record.secrets.leans[seat] == turn { leans.push("{who} from the bid of {bid.amount}") }
    if record.manners[turn].believed == false { bluffs.push("{who} at {bid.amount}") }
  }

  wrapped(if leans.is_empty() { "Nobody leaned." } else { "Leaning (+1): {listed(leans)}." })
    + wrapped(
      if bluffs.is_empty() {
        "Your rivals believed every bid they made."
      } else {
        "Bluffing, with apologies: {listed(bluffs)}."
      }
    )
}

fn fresh_towel(caller: Wrestler, pick: Size) -> Lines {
  wrapped(match caller {
    :you => "Four wrestlers applaud, and you take a fresh towel."
    :rival(rival) => "{rival.title} takes a fresh towel. \"{voices.towel(rival, pick)}\""
  })
}

fn dunking(loser: Wrestler, pick: Size) -> Lines {
  rescue = match loser {
    :you => "You bow from the water, and eight kind hands haul you back. One towel fewer."
    :rival(rival) => "He bows from the water. \"{voices.thanks(rival, pick)}\" You all haul him back, and he has one dry towel fewer."
  }

  wrapped(voices.splash(loser, pick)) + wrapped(rescue)
}

pub fn ending(play: Game) -> Lines {
  reason = match everyone.first_where(wrestler => play.towels_of(wrestler) == 0) {
    some(:you) => "That was your last dry towel. The others wrap you in their robes, and hand you the pot to wash."
    some(:rival(rival)) =>
      "That was {rival.title}'s last dry towel. He asks for the honor of washing the pot."
    none => "After {play.past.size} rounds, everyone still has a dry towel to wave at the boat."
  }

  winners = play.driest()
  names = listed(winners.map(winner => "{name(winner)}"))
  outcome = if winners == [:you] {
    "You are the driest, and you win! Four wrestlers bow very low, and serve you the last ladle of stew."
  } else if winners.has(:you) {
    "You share the win! The driest are {names}, and the last ladle of stew is divided with great ceremony."
  } else {
    "The win and the last ladle of stew go to {names}. Everyone thanks you for the bout."
  }

  ["", "--- A fishing boat appears ".pad_end(page_width, '-'), towel_count(play)]
    + wrapped(reason)
    + wrapped(outcome)
    + ["The seal wakes, looks at you all, and goes to find some lunch."]
}
