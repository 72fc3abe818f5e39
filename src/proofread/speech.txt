Genzo: An old man would guess N.
Genzo: In my day, a pot like that meant N.
Genzo: Let us say N, and remain friends.
Genzo: N? Forgive me. I have scrubbed that pot for years.
Genzo: A fine bid, N. May I see the bowls?
Genzo: If these old eyes serve me, exactly N.
Genzo: Indulge an old man, friends. It was exactly N.
Genzo: You are kind to an old man.
Genzo: The credit belongs to the seal.
Genzo: Beautifully judged.
Genzo: Most refreshing. I am obliged to you.
Kumo: N, if nobody minds.
Kumo: With apologies to my seniors, N.
Kumo: Might it be N? I'll say N.
Kumo: I'm so sorry, but I don't think it was N.
Kumo: Please excuse me for doubting N.
Kumo: I hope it isn't forward of me, but exactly N.
Kumo: If my seniors will allow it, exactly N.
Kumo: For me? Oh, thank you all.
Kumo: I only learned it by watching my seniors.
Kumo: Th-thank you for the lesson.
Kumo: I hope I didn't splash anyone.
Botan: N. It was a very good stew.
Botan: I say N, as a compliment to the cook.
Botan: N, and who could blame us?
Botan: N? You flatter our appetites, my friend.
Botan: I would love it to be N. Shall we count?
Botan: I make it exactly N, and every one deserved.
Botan: With my thanks to the cook, exactly N.
Botan: Soft as a dumpling! Thank you, friends.
Botan: How kind! It will make a fine napkin.
Botan: Well played! It could use some ginger.
Botan: Bravo! I had been meaning to bathe.
Tetsu: N. Thank you.
Tetsu: Respectfully, N.
Tetsu: N, please.
Tetsu: Not N, I think. Pardon me.
Tetsu: N. With respect, no.
Tetsu: It is exactly N. Pardon me.
Tetsu: Respectfully, exactly N.
Tetsu: I am honored.
Tetsu: Much obliged.
Tetsu: Good bout.
Tetsu: My error. Thank you.
You: At least N.
You: Forgive me, but I doubt it was N.
You: By your leave, exactly N.
