# Reviews

The bug and the questions in these two reviews have all been fixed or settled since. README.md has the rules and the limits as they now stand.

## 2027-01-09, of ec90ad7

One small bug, in a caption on the last night.

### What I tried

All of this was on the built page, in Chromium.

- **Whole games.** I played 90 at random by the page's buttons, 30 of each trouble, against README.md's rules written out afresh. They had 521 accepted changes, 890 stopped ones, 428 questions and 334 names. Every heart, line, quotation, suggestion, answer and credit agreed, and so did her story, the notebook and the morning after a reload, but for the bug below.
- **Names.** Some 35 odd ones: other alphabets, case pairs, odd spaces and hyphens, look-alikes and 300 accents on one letter. A save with 1,000 namings still takes a move in about 30 ms.
- **Doing things twice.** Double clicks, two Escapes, and a held Enter in the naming dialog.
- **Saves.** Two real tabs, a stale "Start over?", the Back button, a save that's damaged while a game is open, a killed browser, and the page from before names. With storage full or blocked, the page says that it couldn't save, and plays on.
- **Small screens.** Nine choices and a long name at 360 by 640, 320 by 568, 640 by 360 and 844 by 390.

### Bug: if you tell a detail that she asked for back, the last night may not say that she asked

**Input.** Play the snow globe trouble. Night 1 is Fox, Over the sea, The Dragon, It's just wicked, She hides, It was all a dream. Everything that isn't mentioned is told like last time, with no question.

1. On night 2 tell "It's lost something", and on night 3 go back to "It's just wicked". She accepts both.
2. At lights out on night 6 she says, "What if the Dragon has lost something, and it's only looking?"
3. On night 7 tell "It's lost something", which is marked "her idea". She accepts it as "her own idea".
4. Go on to night 14, and listen to her reason.

**Right answer.** "You had told this, and she asked for it back on the first Saturday". README.md has the owner's decision on a detail that you told and dropped, and that she then suggests: "It's offered and weighed as her idea, and the last night says that she asked for it back."

**What it did.** It says "You first told this on the first Tuesday", with no word of her asking. Leave out step 3, so that you ignore her wish, and it does say that she asked for it back.

### For the owner to decide

I saw each of these, and don't count them as bugs.

1. **Should a game outlast a crash?** README.md says that a killed browser can lose its last minute of moves, and that can be several nights. I played from night 2 to night 8 in half a minute and killed the browser. The game opened at night 2, with no notice.
2. **Should a game with a name outlast a rollback?** The page from before names says that the save couldn't be read, as README.md warns. Its only button begins a new game. The old one is then left in `bookmark.unread`, and today's page doesn't offer it back. An old tab that was merely left open did no harm.
3. **Should "ignoring case" cover Turkish?** With Fox named "Işık", Owl can be "IŞIK", and likewise "İpek" and "ipek". "PRİYA" and "MARNİE" are taken too. Other pairs, such as "Straße" and "STRASSE", are refused.
4. **Should a name that only looks like a forbidden one be refused?** "Mr  Bell" with two spaces and "Mr-Bell" are taken, and one animal can be "O'Malley" while another is "O’Malley". "Dragon" is taken as well, which gives "The Dragon wanted to snatch Dragon away".
5. **Should other spaces and hyphens count?** A no-break space, the wide space that a Japanese keyboard types, and the hyphen U+2010 are each refused inside a name. The reason given is "A name can only have letters, spaces, hyphens and apostrophes", which the name seems to meet. The invisible joiners in some Persian and Sinhala names are refused too.

## 2027-01-09, of 8572372

No new bug. The caption bug above is still there: its steps still give "You first told this on the first Tuesday".

### What I tried

The last review played the rules through, so I read them and the whole script, and spent the time on how the page is used. All of this was on the released page, in Chromium.

- **Touch and slow double clicks.** A double click or tap on "Tuck her in", up to 0.45 s apart, keeps the morning. "Forget these nights" never appears under "Start over", at 18 sizes. The ticket's phone case holds on a touch screen.
- **The keyboard alone.** Naming, a correction, a guess and starting over, a held Enter, and a name typed through a Japanese input method.
- **A tab whose game is swapped under it.** 110 times, with the notebook, the naming dialog, the questions or nothing open, another tab saved a different game. The words, the chalk and the notebook always matched a fresh load. Two tabs that clicked at once, 15 times, always ended up agreeing.
- **Panics.** 41 saves of up to 1,500 random moves, most of them not allowed, and then 1,640 random clicks and keys in all. Nothing panicked or stuck, and a reload always showed the same game.
- **Storage that comes back.** After three unsaved nights, the first move with room saved them all. A second and a third damaged save are kept too, as `bookmark.unread.2` and `.3`.
- **Other ways of seeing it.** Large text, small windows, forced colours, a right-to-left name, and a processor six times slower, on which a press took at most 0.2 s. I looked at her chalk and the morning for each trouble. I had no real screen reader, and no other browser.

### For the owner to decide

I saw each of these, and don't count them as bugs.

1. **Should "Begin again" ask first, as "Start over" does?** It appears where the last night's button has just been pressed eight times. One more tap, 0.6 s after "Tuck her in", wiped the morning and the notebook, and nothing on the page brings them back.
2. **Should her own telling be kept?** After "Say nothing, and wait", her six lines and their credits can't be read again, and after "Tuck her in", nor can what she took from them. README.md says that the notebook has "her remarks" and "every past telling", but it stops at night 13. It hasn't her greetings either.
3. **Should the page fit large text?** With the browser's text at 150% on a phone of 360 by 640, a reason with nine choices leaves 81 pixels for the story, about two lines. The page is also wider than the screen, and a choice breaks as "somethin / g". At 200% on 390 by 844, the story has 48 pixels.
4. **Should "couldn't be saved" stay in sight, and off the buttons?** With storage full at 360 by 640, the notice covers most of "Turn out the light". Once dismissed, it didn't come back. I played from night 3 to night 5 with no sign of trouble, and a reload opened at night 3.
5. **Should a save with a skipped move say so?** README.md names this gap. I took one first-night line out of a night 10 save by hand, and it opened on night 1 with no notice. I found no way to get such a save by playing.
6. **Should right-to-left names be set apart from the English around them?** George in Hebrew, ג'ורג', is taken, but in your line its last apostrophe is drawn before its first letter. Typed with Hebrew's own apostrophe, U+05F3, it's refused.
