// Reads what the player types.
import ./stable { Rival }
import ./thinking { Guess, Limit, Suspicion }
import ./view { Bowls, Total }

pub type Command =
  | enter
  | bid(amount: Total, starts_lean: Bool)
  | challenge(named: Total?)
  | call(Total)
  | think(Guess)
  | recall(Rival)
  | recall_round(Int)
  | help
  | quit

// Why a line isn't a command. advice.stet has the words for each.
pub type Mistake =
  | unknown
  | lean_without_bid
  | call_without_total
  | impossible_total
  | impossible_bowls
  | impossible_round
  | recall_without_topic
  | unknown_rival

pub fn parse(line: Str) -> Command {
  claim (succeeds and result == :enter) == line.is_blank()

  if line.is_blank() { return :enter }

  lowered = line.lower_ascii()
  words = lowered.words().list()
  match words {
    ["challenge" | "c" | "doubt"] | ["challenge" | "c" | "doubt", "it"] => :challenge(none)
    ["challenge" | "c" | "doubt", number] => :challenge(parse_total(number))
    ["exactly" | "x", number] if is_number(number) => :call(parse_total(number))
    ["exactly" | "x", ..] => fail Mistake.call_without_total
    ["think" | "t", ..] => :think(parse_guess(words[1..]))
    ["recall" | "r", number] if is_number(number) => :recall_round(parse_round(number))
    ["recall" | "r", name] => :recall(parse_rival(name))
    ["recall" | "r", ..] => fail Mistake.recall_without_topic
    ["help" | "h" | "?"] => :help
    ["quit" | "q" | "exit"] => :quit
    ["lean" | "l"] => fail Mistake.lean_without_bid
    ["bid" | "b", ..] => parse_bid(words[1..])
    else => parse_bid(words)
  }
}

fn parse_bid(words: [Str]) -> Command {
  match words {
    [number] => :bid(parse_total(number), false)
    [number, "lean" | "l"] | ["lean" | "l", number] => :bid(parse_total(number), true)
    else => fail Mistake.unknown
  }
}

fn parse_guess(words: [Str]) -> Guess {
  var guess = Guess {}
  for word in words {
    if word == "any" {
      guess.others_may_lean = true
    } else if word.cut('=') is (name, some(range)) {
      guess.limits.push_unique(parse_limit(name, range))
    } else {
      guess.suspicions.push(parse_suspicion(word))
    }
  }

  guess
}

fn parse_limit(name: Str, range: Str) -> Limit {
  rival = parse_rival(name)
  (first, second) = range.cut('-')
  (least, most) = (parse_bowls(first), parse_bowls(second else first))
  if least > most { fail Mistake.impossible_bowls }
  Limit { rival, least, most }
}

fn parse_bowls(word: Str) -> Bowls {
  number = word.parse_digits(10) else fail Mistake.impossible_bowls
  Bowls.of(number) else fail Mistake.impossible_bowls
}

fn parse_suspicion(word: Str) -> Suspicion {
  if is_number(word) { :bid(parse_total(word)) } else { :rival(parse_rival(word)) }
}

fn parse_rival(word: Str) -> Rival { Rival.from_name(word) else fail Mistake.unknown_rival }

fn parse_round(digits: Str) -> Int { digits.to_int() else fail Mistake.impossible_round }

fn is_number(word: Str) -> Bool { word.bytes.all(byte => byte.is_digit()) }

fn parse_total(word: Str) -> Total {
  if not is_number(word) { fail Mistake.unknown }
  number = word.to_int() else fail Mistake.impossible_total
  Total.of(number) else fail Mistake.impossible_total
}

expect parse(each("", "   ", "\t", "\u{a0}")) == :enter

test "a bid can be written in several ways" {
  expect parse(each("12", " 12 ", "bid 12", "B 12")) == :bid(12, false)
  expect parse(each("12 lean", "LEAN 12", "bid 12 l")) == :bid(12, true)
}

test "a challenge may name one bid" {
  word = each("challenge", "c", "doubt", " Doubt\t")
  expect parse("{word}{each("", " it", " IT ")}") == :challenge(none)
  for amount in 5..=25 { expect parse("{word} {amount}") == :challenge(amount) }
  for number in ["0", "4", "26", "99999999999999999999"] {
    expect parse("{word} {number}") fails :impossible_total
  }

  for rest in [
    "genzo", "it 15", "15 it", "it it", "15 lean", "15 15", "26 26", "15,", "-7", "12.5",
  ] {
    expect parse("{word} {rest}") fails :unknown
  }
}

test "a call names one total" {
  word = each("exactly", "x", "  EXACTLY ")
  for total in 5..=25 { expect parse("{word} {total}") == :call(total) }
  for number in ["0", "4", "26", "99999999999999999999"] {
    expect parse("{word} {number}") fails :impossible_total
  }

  for rest in ["", "stew", "it", "16 lean", "16 16", "26 26", "-7", "12.5"] {
    expect parse("{word} {rest}") fails :call_without_total
  }
}

expect parse("think Genzo 12") == :think(Guess { suspicions: [:rival(:genzo), :bid(12)] })
expect parse("t ANY 12 any") == :think(Guess { suspicions: [:bid(12)], others_may_lean: true })
expect parse("recall KUMO") == :recall(:kumo)
expect parse(each("recall 2", " R  2 ", "r 0000000000000000000000002")) == :recall_round(2)
expect parse("recall") fails :recall_without_topic
expect parse("think seal") fails :unknown_rival

test "a limit names a rival and his bowls" {
  limit = Limit { rival: :botan, least: 4, most: 4 }
  expect parse(each("t botan=4", "t BOTAN=4-4", "t botan=4 botan=4"))
    == :think(Guess { limits: [limit] })
  for range in [
    "", "0", "6", "3-1", "0-3", "1-6", "-", "-3", "3-", "1-2-3", "=4", "+4", "2.5", "four",
    "99999999999999999999",
  ] {
    expect parse("think botan={range}") fails :impossible_bowls
  }

  for word in ["you=5", "=4", "13=4", "any=1", "seal=9"] {
    expect parse("think {word}") fails :unknown_rival
  }
}

test "each mistake gets its own advice" {
  expect parse(each("4", "26", "99999999999999999999")) fails :impossible_total
  expect parse("lean") fails :lean_without_bid
  expect parse(each("bid", "stew", "12 13", "12.5", "-7", "ちゃんこ")) fails :unknown
}
