Genzo: An old man would guess N.
Genzo: In my day, a pot like that meant N.
Genzo: Let us say N, and remain friends.
Genzo: N? Forgive me. I have scrubbed that pot for years.
Genzo: A fine bid, N. May I see the bowls?
Genzo: Beautifully judged.
Genzo: Most refreshing. I am obliged to you.
Kumo: N, if nobody minds.
Kumo: With apologies to my seniors, N.
Kumo: Might it be N? I'll say N.
Kumo: I'm so sorry, but I don't think it was N.
Kumo: Please excuse me for doubting N.
Kumo: Th-thank you for the lesson.
Kumo: I hope I didn't splash anyone.
Botan: N. It was a very good stew.
Botan: I say N, as a compliment to the cook.
Botan: N, and who could blame us?
Botan: N? You flatter our appetites, my friend.
Botan: I would love it to be N. Shall we count?
Botan: Well played! It could use some ginger.
Botan: Bravo! I had been meaning to bathe.
Tetsu: N. Thank you.
Tetsu: Respectfully, N.
Tetsu: N, please.
Tetsu: Not N, I think. Pardon me.
Tetsu: N. With respect, no.
Tetsu: Good bout.
Tetsu: My error. Thank you.
You: At least N.
You: Forgive me, but I doubt it was N.
