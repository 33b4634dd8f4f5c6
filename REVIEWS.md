# Reviews

## 2027-01-09, of ec90ad7

One small bug, in a caption on the last night.

### What I tried

All of this was on the built page, in Chromium.

- **Whole games.** I played 90 at random by the page's buttons, 30 of each trouble, against README.md's rules written out afresh. They had 521 accepted changes, 890 stopped ones, 428 questions and 334 names. Every heart, line, quotation, suggestion, answer and credit agreed, and so did her story, the notebook and the morning after a reload, but for the bug below.
- **Names.** Some 35 odd ones: other alphabets, case pairs, odd spaces and hyphens, look-alikes and 300 accents on one letter. A save with 1,000 namings still takes a move in about 30 ms.
- **Doing things twice.** Double clicks, two Escapes, and a held Enter in the naming dialog.
- **Saves.** Two real tabs, a stale "Start over?", the Back button, a save that's damaged while a game is open, a killed browser, and the page from before names. With storage full or blocked, the page says that it couldn't save, and plays on.
- **Small screens.** Nine choices and a long name at 360 by 640, 320 by 568, 640 by 360 and 844 by 390.

### Bug: if you tell a detail that she asked for back, the last night may not say that she asked

**Input.** Play the snow globe trouble. Night 1 is Fox, Over the sea, The Dragon, It's just wicked, She hides, It was all a dream. Everything that isn't mentioned is told like last time, with no question.

1. On night 2 tell "It's lost something", and on night 3 go back to "It's just wicked". She accepts both.
2. At lights out on night 6 she says, "What if the Dragon has lost something, and it's only looking?"
3. On night 7 tell "It's lost something", which is marked "her idea". She accepts it as "her own idea".
4. Go on to night 14, and listen to her reason.

**Right answer.** "You had told this, and she asked for it back on the first Saturday". README.md has the owner's decision on a detail that you told and dropped, and that she then suggests: "It's offered and weighed as her idea, and the last night says that she asked for it back."

**What it did.** It says "You first told this on the first Tuesday", with no word of her asking. Leave out step 3, so that you ignore her wish, and it does say that she asked for it back.

### For the owner to decide

I saw each of these, and don't count them as bugs.

1. **Should a game outlast a crash?** README.md says that a killed browser can lose its last minute of moves, and that can be several nights. I played from night 2 to night 8 in half a minute and killed the browser. The game opened at night 2, with no notice.
2. **Should a game with a name outlast a rollback?** The page from before names says that the save couldn't be read, as README.md warns. Its only button begins a new game. The old one is then left in `bookmark.unread`, and today's page doesn't offer it back. An old tab that was merely left open did no harm.
3. **Should "ignoring case" cover Turkish?** With Fox named "Işık", Owl can be "IŞIK", and likewise "İpek" and "ipek". "PRİYA" and "MARNİE" are taken too. Other pairs, such as "Straße" and "STRASSE", are refused.
4. **Should a name that only looks like a forbidden one be refused?** "Mr  Bell" with two spaces and "Mr-Bell" are taken, and one animal can be "O'Malley" while another is "O’Malley". "Dragon" is taken as well, which gives "The Dragon wanted to snatch Dragon away".
5. **Should other spaces and hyphens count?** A no-break space, the wide space that a Japanese keyboard types, and the hyphen U+2010 are each refused inside a name. The reason given is "A name can only have letters, spaces, hyphens and apostrophes", which the name seems to meet. The invisible joiners in some Persian and Sinhala names are refused too.
