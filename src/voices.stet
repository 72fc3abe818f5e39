// What the wrestlers say, and how they fall in. `pick` chooses among the variations. It has to come
// from what everyone has seen, or the wording would become a tell.
import ./stable { Gesture, Rival, Wrestler }

fn one_of(pick: Size, lines: [Text]) -> Text { lines[pick % lines.size] }

pub fn bid(rival: Rival, amount: Int, pick: Size) -> Text {
  one_of(pick, match rival {
    :genzo => [
      "An old man would guess {amount}.",
      "In my day, a pot like that meant {amount}.",
      "Let us say {amount}, and remain friends.",
    ]
    :kumo => [
      "{amount}, if nobody minds.",
      "With apologies to my seniors, {amount}.",
      "Might it be {amount}? I'll say {amount}.",
    ]
    :botan => [
      "{amount}. It was a very good stew.",
      "I say {amount}, as a compliment to the cook.",
      "{amount}, and who could blame us?",
    ]
    :tetsu => ["{amount}. Thank you.", "Respectfully, {amount}.", "{amount}, please."]
  })
}

pub table gesture(seen: Gesture) -> Str {
  :hiccup    => "He hiccups."
  :belly_pat => "He pats his belly."
  :hum       => "He hums softly."
}

pub fn challenge(rival: Rival, amount: Int, pick: Size) -> Text {
  one_of(pick, match rival {
    :genzo => [
      "{amount}? Forgive me. I have scrubbed that pot for years.",
      "A fine bid, {amount}. May I see the bowls?",
    ]
    :kumo => [
      "I'm so sorry, but I don't think it was {amount}.",
      "Please excuse me for doubting {amount}.",
    ]
    :botan => [
      "{amount}? You flatter our appetites, my friend.",
      "I would love it to be {amount}. Shall we count?",
    ]
    :tetsu => ["Not {amount}, I think. Pardon me.", "{amount}. With respect, no."]
  })
}

pub fn call(rival: Rival, total: Int, pick: Size) -> Text {
  one_of(pick, match rival {
    :genzo => [
      "If these old eyes serve me, exactly {total}.",
      "Indulge an old man, friends. It was exactly {total}.",
    ]
    :kumo => [
      "I hope it isn't forward of me, but exactly {total}.",
      "If my seniors will allow it, exactly {total}.",
    ]
    :botan => [
      "I make it exactly {total}, and every one deserved.",
      "With my thanks to the cook, exactly {total}.",
    ]
    :tetsu => ["It is exactly {total}. Pardon me.", "Respectfully, exactly {total}."]
  })
}

// Returns what a rival says as he takes a fresh towel.
pub fn towel(rival: Rival, pick: Size) -> Text {
  one_of(pick, match rival {
    :genzo => ["You are kind to an old man.", "The credit belongs to the seal."]
    :kumo => ["For me? Oh, thank you all.", "I only learned it by watching my seniors."]
    :botan => ["Soft as a dumpling! Thank you, friends.", "How kind! It will make a fine napkin."]
    :tetsu => ["I am honored.", "Much obliged."]
  })
}

// Returns how the loser goes into the sea.
pub fn splash(loser: Wrestler, pick: Size) -> Text {
  one_of(pick, match loser {
    :you => [
      "You skid the length of the floe and into the sea. PLOOSH!",
      "You skid past the seal, very quietly, and into the sea. SPLASH!",
      "You skid backward into the sea, with your knees correctly bent. KER-PLUNK!",
    ]
    :rival(:genzo) => [
      "Genzo skids into the sea with his hands folded, leaving hardly a ripple. Plip.",
      "Genzo skids into the sea like a temple bell being launched. GLOONG.",
      "Genzo skids off the edge, pausing to admire the view. Sploosh.",
    ]
    :rival(:kumo) => [
      "Kumo skids into the sea, excusing himself to the seal on the way. SPLISH!",
      "Kumo skids off the edge and skips twice, like a stone. Pip, pip, SPLOSH!",
      "Kumo holds the edge by his toes for a superb moment, and skids in. SPLASH!",
    ]
    :rival(:botan) => [
      "Botan skids into the sea, and for a while it rains herring. KA-THOOM!",
      "Botan skids into the sea. Far away, a harbor notes the tide. WHOOMPH!",
      "Botan skids in with one slow, lovely turn, and raises a rainbow. FWOOSH!",
    ]
    :rival(:tetsu) => [
      "Tetsu skids into the sea in a flawless crouch. THUNK.",
      "Tetsu skids into the sea. The sea gives ground. BOOM.",
      "Tetsu skids straight through a small iceberg and into the sea. CRUNCH. Plop.",
    ]
  })
}

// Returns what a rival says as he bows from the water.
pub fn thanks(rival: Rival, pick: Size) -> Text {
  one_of(pick, match rival {
    :genzo => ["Beautifully judged.", "Most refreshing. I am obliged to you."]
    :kumo => ["Th-thank you for the lesson.", "I hope I didn't splash anyone."]
    :botan => ["Well played! It could use some ginger.", "Bravo! I had been meaning to bathe."]
    :tetsu => ["Good bout.", "My error. Thank you."]
  })
}
