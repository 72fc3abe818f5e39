// Picks words and numbers out of printed text, for the tests.

pub fn between(text: Str, start: Str, end: Str) -> Str {
  (_, some(rest)) = text.cut_text(start) else panic("no {start} in {text}")
  rest.cut_text(end).0
}

pub fn first_number(text: Str) -> Int {
  numbers = text.split_in(ascii_set(" \".,?")).filter_map(word => word.to_int())
  numbers[0]
}

// Returns the first number after this word, or none if the word isn't there.
pub fn number_after(word: Str, text: Str) -> Int? {
  lowered = text.lower_ascii()
  first_number(try lowered.cut_text(word).1)
}
