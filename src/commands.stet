// Reads what the player types.
import ./view { Total }

pub type Command = bid(amount: Total, starts_lean: Bool) | challenge | help | quit

pub table Mistake  | advice: Str {
  unknown          | "Type a number to bid, \"challenge\", or \"help\"."
  impossible_total | "Everyone ate from 1 to 5 bowls, so a bid is from 5 to 25."
  lean_without_bid | "A lean goes with a bid: type the number and then \"lean\"."
}

pub fn parse(line: Str) -> Command {
  lowered = line.lower_ascii()
  words = lowered.words().list()
  match words {
    ["challenge" | "c" | "doubt"] => :challenge
    ["help" | "h" | "?"] => :help
    ["quit" | "q" | "exit"] => :quit
    ["lean" | "l"] => fail Mistake.lean_without_bid
    ["bid" | "b", ..] => parse_bid(words[1..])
    else => parse_bid(words)
  }
}

fn parse_bid(words: [Str]) -> Command {
  match words {
    [number] => :bid(parse_total(number), false)
    [number, "lean" | "l"] | ["lean" | "l", number] => :bid(parse_total(number), true)
    else => fail Mistake.unknown
  }
}

fn parse_total(word: Str) -> Total {
  if not word.bytes.all(byte => byte.is_digit()) { fail Mistake.unknown }
  number = word.to_int() else fail Mistake.impossible_total
  Total.of(number) else fail Mistake.impossible_total
}

test "a bid can be written in several ways" {
  expect parse(each("12", " 12 ", "bid 12", "B 12")) == :bid(12, false)
  expect parse(each("12 lean", "LEAN 12", "bid 12 l")) == :bid(12, true)
}

test "each mistake gets its own advice" {
  expect parse(each("4", "26", "99999999999999999999")) fails :impossible_total
  expect parse("lean") fails :lean_without_bid
  expect parse(each("", "bid", "stew", "12 13", "12.5", "-7", "c 12", "ちゃんこ")) fails :unknown
}
