# Tell It Like Last Time

This is a game about helping a child with something that she can't say. Something is wrong at school, and Nell, who is six, won't tell you what. For thirteen nights you tell her a story about a flying bed, and chalk it on her wall. She wants it the same every night, and corrects you when it isn't. You work out from her remarks who the characters stand for, and change the story a little at a time. On the fourteenth night she tells it herself, and you hear what she took from it.

## Running it

It's a web page written in Stet, whose pages are experimental. It has only been tried in Chromium.

    stet run --watch     # serves it at http://127.0.0.1:8080
    stet prove           # proves the claims
    stet test            # runs the tests
    stet test --scripts  # also runs the scripts in test/ on the built site
    stet release         # writes the site to site/dist

You need Node 22.15 or later, and the tests need Chromium. The scripts start a browser of their own, so they need `chromium` on the PATH, or its path in CHROME_PATH.

## Playing it

Each night you pick one way to tell each of the story's six parts: the companion, the journey, the danger, the reason, the rescue and the ending. Each way is called a *detail*. The notebook has her remarks, your questions, who's who, every past telling and some advice. Nell has one of three troubles, and what helps with one is the wrong lesson for another.

This is how a new game can begin, whichever trouble she has.

1. Press "Go upstairs". Choose "Fox", "Over the sea", "The Dragon", "It's just wicked", "She hides" and "It was all a dream".
2. Press "Turn out the light", read what she whispers, and press "Good night, Nell".
3. On night 2 choose "Fox", and then "Over the forest". She lets it in, and says, "Mind the pointy ones."
4. Choose "The Dragon", and then "It's furious". She lets that in too.
5. Choose "They fly away". That's one change too many, and she says, "You keep changing things! Last night you said, So Nell hid under the quilt, and kept very quiet until the Dragon had gone by."

## The rules

### Changing the story

Nothing is random but which trouble you get first. In each of the reason, the rescue and the ending, every trouble has a safe detail, a braver *first step* and a *boldest* detail. Her own trouble's three boldest are the things that she needs.

She never objects on the first night, or to a part that's told like last time. She accepts a change if its strain is no more than the day's room.

- **The strain** is her hearts for the old detail, from 1 to 5. Add 1 for a small change, 3 for a big leap or nothing for an idea of hers, and 2 for each change that you've already tried that night, whether she accepted or stopped it.
- **The room** is 2 after a hard day, 4 after an ordinary one and 5 after a good one. It's 2 more for a part that the day has left her curious about, and 2 less for one that she's clinging to. The choices show the day's mood, and whether she's curious or clinging.
- **A small change** is one step bolder or safer about the same trouble, or just as bold about another. A new companion, place or danger is always small.
- **A detail gains a heart** on each night that it's told, and loses one on each night that it's left out. Telling it brings a companion straight up to 3, a danger to 2, and an idea of hers that she has just accepted to 3. The limit is 2 for a place, 3 for a reason or an ending, and 4 for the rest.
- **Having to defend a detail** adds one more heart. That heart lasts, unless it's over the part's limit, when she has it only for a night.

When she stops you, she quotes last night's line for that part, word for word, and names the first night on which you used those words. The story then goes back to that detail. A line that she stopped doesn't count as told.

### Her ideas

At lights out she whispers, and may then suggest a detail. She has at most one new idea a night, asked or not, and each is shown before it can reach her story. It's offered and weighed as her idea even if you once told it and dropped it, and she may still say, "I thought of that myself."

If she has corrected you twice that night, she turns to the wall, and neither whispers nor suggests. She suggests nothing after a hard day. Otherwise she suggests the first of these that she hasn't suggested before, passing over any that tonight's story has, and any part in which it has her trouble's boldest:

1. From night 3, she suggests a place of her own.
2. She suggests a first step or a boldest detail of her trouble that she stopped on an earlier night, the earliest first.
3. On nights 6 and 10, she suggests her trouble's first step for the reason, the rescue or the ending, in that order.

### Your questions

On nights 1 to 12 you may ask one question, after her whisper and any suggestion. You can't if she has turned to the wall, or on the night after a wrong guess, though she then whispers and suggests as usual. The page says why a question is closed. Asking changes no hearts and no room.

**A guess** asks whether the companion, or the danger, is a bit like Callum, Marnie, Mr Bell, Priya, Sam or Theo. Each person has the same few words in every game.

- If it's right, she half admits it. That character is then known, even if Fox becomes Bear, and can't be guessed again. The same person can still be guessed for the other character.
- If it's wrong, she says no, with no hint of who it is. That person is crossed out for that character alone, and can't be tried for it again.

**Her opinion** is about the reason, which needs the danger known, the rescue, which needs the companion, or the ending, which needs both. It's closed after a hard day, or if she has made a suggestion tonight. She goes by the version that was told tonight.

- If it's her trouble's boldest, she says that it's right as it is.
- If it's the first step, it was also last night's, and it's night 7 or later, she wishes for the boldest. Any other time that it's the first step, she wants to hear it again.
- Otherwise she wishes for the first step.

If she has already suggested her wish, she reminds you, naming that night, and nothing changes. Otherwise she suggests it in its usual words, and it's her idea like any other.

### Names

Before the first line of each of your nights, you may give, change or clear a name for any of Fox, Bear and Owl, or back out. The danger can't be named, and a new game has no names.

- From then on the name stands in for that animal's word everywhere, and stays with it when another animal takes over. Clearing it brings back the usual word.
- The chalk still shows the animal, and a screen reader is told both, as in "Pickle the fox".
- What was said before keeps its words, in the notebook and when she quotes a line or a suggestion. So does that night's greeting, which comes before you can name anyone.
- A name isn't a change to the story, and alters none of her decisions. With or without names, the same choices and questions get the same hearts, answers and ideas, and the same details in her story.

Spaces at a name's ends are dropped, and the rest is shown as typed. A name that breaks one of these rules is refused with a sentence that says why, and nothing changes.

- It has 1 to 12 characters, and begins with a letter. A letter and its accents are one character, however they were typed.
- It has only letters, in any alphabet and with or without accents, spaces, hyphens, and straight or curly apostrophes.
- Ignoring case, it isn't Nell, one of the six people at school, or either other animal's name or usual word.

### Her telling, and the morning

For each part she takes the told version with the most hearts, unless she has suggested a bolder one. A tie goes to the one that she heard last. Her story's companion is in all of its parts.

**She uses only what you told or she suggested aloud in that game.** That goes for every detail, and for every creature, object, event and saying in her words and her chalk, wherever her story is shown. What she says that she took from it leans on no untold line either.

- If you've told a detail, even once, she retells your line and draws it as you did, whoever has the credit. If she has only suggested it, she tells and draws no more than her suggestion had.
- Her manner is her own. That covers asides such as "you have to gasp", and these signs: a heart, which may have a face or a plaster, a crown, a shield, a tear, eyes, a bubble and a question mark. The flying bed, the house, and the sky's moon and little stars are in every story.
- Your own chalk always goes by your line, even when she stops it.

**Each detail has one credit.** If she never suggested it, the page names the night on which you first told it. Otherwise it names the night of her suggestion. It says that she asked for it back if you had told it by then, and that it's her own idea if you hadn't, whatever you told afterwards.

**The morning** gives the night on which you worked out each character, or says that you never did. It names the three things that she needed, and says whether her story had each, had its first step, or had neither. Each of those has its own sentence at the gate, but only the thing itself adds to the count and the title.

### The notebook

The notebook shows only what has been said so far, in the words that were on the page, and leaves out her greetings. Each question and answer is under its night, and "Who's who" shows what's known and what's crossed out. From her first line on, "Tellings" has night 14 at the top, with her lines and their credits, and then what she took from them.

### Saving

The game is saved in the browser after each move, and opens where it was, with the same past. A save holds only moves, and has no version yet. So whoever first changes a number, a day or a line must keep the past of games under way.

- **A tab that's behind** another is only brought up to date by a click, even by a yes to a "Start over?" or a "Begin again?" that was asked before the other played on.
- **A game is forgotten only when you say yes** to a question about that very game, and backing out changes nothing. The question opens clear of the button that asked it, with the focus on "Cancel". So tapping on in one spot, or pressing Enter again and again, never forgets a game.
- **While your latest move is unsaved,** because storage is full or blocked, the page says, "This game isn't being saved on this device." That's the only such notice. It can't be dismissed, and has the top of the window to itself, above the notebook and the dialogs too. You can play on, and the first move that finds room saves them all and removes the notice.
- **An unsaved tab that's overtaken,** because another has saved or the save has been cleared, neither overwrites that nor drops its own moves. It stays unsaved, with the notice, until it's reloaded.
- **If a save can't be read,** the welcome says, "Your saved game couldn't be read, so this will be a new one." It says so on every visit until you begin a game, and never to someone with no save. The damaged text is left alone until then, when it's moved to the storage key `bookmark.unread`.

### Large text

With the browser's text at 150% on a phone of 360 by 640, or at 200% on 390 by 844, nothing is wider than the screen, the story has room for four lines, and no word but a name breaks in the middle. The picture shrinks, the choices come two to a row, and the page may scroll down. That layout is for any window less than 17.5 times as wide as the text's size, which is 280 pixels for ordinary text.

## Its limits

The owner has settled each of these as it stands.

- **A killed browser** can lose its last minute of moves, which may be several nights. The game then opens at an earlier point, with no notice.
- **Two tabs that save in the same instant** may lose one move.
- **A save that's edited by hand** is replayed as far as the rules allow. A move that they don't allow is skipped with no notice, so taking one out can put the game back to night 1.
- **A rollback** to a page from before there were questions can't read a game that has one, and likewise for names, even one that's been cleared. That page offers only a new game. The old one is then left in `bookmark.unread`, and today's page doesn't offer it back.
- **A browser without CSS anchors** can't keep dialogs below the notice that the game is unsaved, so an open notebook hides it.
- **Large text on a phone held sideways** mostly keeps the usual layout, since the layout for large text goes by the window's width.
- **Turkish ı and İ** aren't paired with I and i when case is ignored. So "Işık" and "IŞIK" count as two names, and "PRİYA" is allowed.
- **Look-alike names** are allowed, such as "Mr-Bell", or "Mr Bell" with two spaces. One animal can be "O'Malley" while another is "O’Malley", and one can be "Dragon".
- **Other spaces, hyphens and apostrophes** than the plain space, the keyboard's hyphen, and ', ‘ or ’ are refused inside a name. That leaves out a no-break space, the wide space of a Japanese keyboard, the hyphen U+2010, Hebrew's apostrophe U+05F3, and the invisible joiners in some Persian and Sinhala names. The reason given is still "A name can only have letters, spaces, hyphens and apostrophes."
- **Right-to-left names** are allowed, but aren't set apart from the English around them. So an apostrophe at the end of one, as in ג'ורג', is drawn at its other end.

## What's proved

These hold for every way of playing, and for any list of moves in a save.

- **What was said stays said.** No move alters or removes a line, an idea, a question or an answer. Each line is the script's, with that night's characters and names, and a correction quotes last night's line word for word.
- **She decides by the rules above,** with those very numbers for the strain, the room and the hearts. The story changes just where she accepts a change, and you can always tell a part like last time. More hearts never make her readier to accept, and a better day never makes her less ready.
- **Her ideas** come at most one a night, and never twice. Each is her own place or touches her trouble, and the game stops to show it before she tells her story.
- **Questions** are open, and are answered, just as the rules say. The right person is never crossed out, a reminder is of an idea that she really had, and a game records just the questions that you asked.
- **Names** change none of her decisions, though she may quote a different night. A name is given only before a night's first line, and holds for that animal alone, from that night on. It's refused just if it fails the check of its spelling or belongs to someone else, and no two animals ever share a word.
- **Her story** comes only after your thirteen nights, a line at a time. It has all six parts, and each is a detail that you told or she suggested, chosen and credited as the rules say. Her chalk is set to follow your line just if you told it, and your own always is.
- **A move** is made just if the rules allow it, and a refused one changes nothing. It's saved just if it's allowed and the save is still the one that you were looking at. Nothing else writes the save but beginning a game, which the page does only when it sees none, or after a yes.

The proofs are about the game that the views are given, and not about what they draw. They read the same tables of lines, details, days and people as the code does, and fill in blanks with the same function. They cover one version of the page, and only moves that don't panic. Nothing proves that it never panics, and some indexes, sums and conditions are checked as it runs.

## What's only tested

- **Saved games keep their past.** saves.tests replays an old save for each trouble against what's recorded in golden/, and between them they have every line and every suggestion. model.tests plays random games against a second statement of the rules, with its own copy of every number and day. **A change that fails either one would rewrite games under way,** so keep the old rules for those saves, and don't just update the test.
- **The rest of the rules of play** are tested by that model and by example. They include which details are on offer, what she suggests and when, which night she names in a quotation, which screen comes next, and all that the morning says. Every trouble can be fully answered from any first reason, rescue and ending.
- **The words** of the script, the questions, the answers and the credits are tested, as are the spellings that a name may have, the reasons for a refusal, and that each name goes in the right blanks.
- **She adds nothing of her own but her manner.** Tests check each word of every line that she can tell, and the things named in her drawings. They hold what she took from the story against all 39 of your lines, but can't see a borrowing that's put in wholly different words.
- **The page shows what the game holds.** Page tests play whole games and the example above, and check each quotation against what was on the screen. Others cover the notebook, the drawings, double clicks, the keyboard and small phones.
- **The browser keeps the game as the rules say.** Page tests cover reloads, other tabs, damaged saves and full storage, and that beginning again forgets only the game that you were asked about.
- **The scripts in test/** check large text, blocked storage and the colour of her credits on the built site.

Some things were only checked by eye: that her words mean what yours did, that a half admission isn't a confession, and that the drawings show what their names say.

## Where things are

All of this is in site/src, and it gives the story away.

| Files | What they hold |
|-|-|
| details, temper, beats, tale, ideas, people, names, questions, retelling, game | The rules and their claims, in the order to read them |
| whole_games | The claims about a whole game |
| proofs/ | Lemmas for the claims in the files of the same names |
| calendar, days/ | What happens on each day of each trouble |
| cast, script/ | The story's words, and Nell's |
| play | The saved game |
| pose, wall, picture/ | The bedroom and the chalk drawings |
| app, views/ | The words and the controls |
| *.tests | The tests of the file of that name, or of a subject such as other_tabs |
| helpers/ | What the tests share |
| golden/ | Old saves, and what happened in them |

The page uses Stet's look, icons, dialogs and tabs. None of the other parts fit it.
