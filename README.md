# Tell It Like Last Time

Something is wrong at school, and Nell, who is six, won't say what. For thirteen nights you tell her a story about a flying bed, and chalk it on her wall. She wants it the same every night, and corrects you when it isn't. Work out from her remarks who the characters stand for, and change the story a little at a time. On the fourteenth night she tells it herself, and you hear what she took from it.

    stet run --watch    # serves it at http://127.0.0.1:8080
    stet test           # needs Node 22.15 or later, and Chromium
    stet test --scripts # also tries large text and blocked storage on the built site
    stet release        # writes the site to site/dist

Each night, pick one way to tell each of the story's six parts. Before the first line you may give Fox, Bear or Owl a name, and at lights out you may ask her one thing. The notebook has her remarks, your questions, who's who, every past telling, hers included, and some advice. The game is saved in the browser after each move. If another tab has played on, a click in a tab that's behind only brings it up to date. So does saying yes to a "Start over?" or a "Begin again?" that was asked before then. There are three different troubles, and what helps with one is the wrong lesson for another.

It's written in Stet, whose pages are experimental. It has only been tried in Chromium.

## The rules that it keeps

**Her corrections quote a version that you really told.** A line counts as told once she has let you finish it. One that she stopped doesn't count.

**She accepts or resists each change by her attachment to the detail, and by what happened that day.** Nothing is random but which trouble you get first. She accepts a change if its strain is no more than the day's room.

- The strain is her hearts for the old detail, from 1 to 5. Add 1 for a small change, 3 for a big leap or nothing for her own idea, and 2 for each change that you've already tried that night.
- The room is 2 after a hard day, 4 after an ordinary one and 5 after a good one. It's 2 more for a part that the day has left her curious about, and 2 less for one that she's clinging to.
- A small change is one step bolder or safer about the same trouble, or just as bold about another. A new companion, place or danger is always small.
- A detail gains a heart on each night that it's told, and loses one on each night that it's left out. Telling it brings a companion straight up to 3, a danger to 2, and an idea of hers that she has just accepted to 3. The limit is 2 for a place, 3 for a reason or an ending, and 4 for the rest.
- Having to defend a detail adds one more heart. That heart lasts, unless it's over the part's limit, when she has it only for a night.
- The choices show the day's mood, and whether she's curious about that part or clinging to it.

**She suggests things unasked,** at lights out, after her whisper. She has at most one new idea a night, asked or not, and each is shown at lights out before it can reach her story.

In each of the reason, the rescue and the ending, her trouble has a *first step* and a *boldest* detail. The three boldest are the things that she needs.

She suggests nothing after a hard day. If she has corrected you twice that night, she turns to the wall, and doesn't whisper either. Otherwise she suggests the first of these that she hasn't suggested before, passing over any that tonight's story has, and any part in which it has her trouble's boldest:

1. From night 3, a place of her own.
2. A first step or a boldest detail of her trouble that she stopped on an earlier night, the earliest first.
3. On nights 6 and 10, her trouble's first step for the reason, the rescue or the ending, in that order.

**You may ask her one question at lights out,** on nights 1 to 12, after her whisper and any suggestion. You can't if she has turned to the wall, or on the night after a wrong guess, though she then whispers and suggests as usual. The page says why a question is closed. Asking changes no hearts and no room.

*A guess* asks whether the companion, or the danger, is a bit like Callum, Marnie, Mr Bell, Priya, Sam or Theo. Each has the same few words in every game. She says yes just if it's right.

- If it's right, she half admits it. That character is then known, even if Fox becomes Bear, and can't be guessed again.
- If it's wrong, she says no, with no hint of who it is. That name is crossed out for that character alone, and can't be tried for it again. Someone who's known to be one character can still be guessed for the other.

*Her opinion* is about the reason, which needs the danger known, the rescue, which needs the companion, or the ending, which needs both. It's closed after a hard day, or if she has made a suggestion tonight. She goes by tonight's told version:

- If it's her trouble's boldest, she says that it's right as it is.
- If it's the first step, it was also last night's, and it's night 7 or later, she wishes for the boldest. Any other time that it's the first step, she wants to hear it again.
- Otherwise she wishes for the first step.

If she has already suggested her wish, she reminds you, naming that night, and nothing changes. Otherwise she suggests it aloud, in its usual words, and it's her idea like any other.

**The notebook shows only questions that you asked and answers that she gave,** each under its night, as worded then. Its "Who's who" shows what's known and what's crossed out.

**The notebook never shows anything that she hasn't said yet.** From her first line on, "Tellings" has night 14 at the top. It has the lines that she has told so far, with their credits, and then what she took from them, once she has said it. The words are just those that were on the page. Her greetings stay out of the notebook.

**You may name Fox, Bear or Owl,** before the first line of each of your thirteen nights. You can give a name, change it or clear it, for as many of them as you like, or back out. The danger can't be named.

- From then on the name stands in for the word "Fox", "Bear" or "Owl": in your lines, the choices, whatever Nell says, your questions, the notebook and the morning. It stays with its own animal when another takes over. Clearing it brings back the usual word.
- The chalk still shows that animal. A screen reader is told both, as in "Pickle the fox".
- What was said before keeps its words. That goes for earlier nights in the notebook, for a line or a suggestion that she quotes, and for that night's greeting, which comes before you can name anyone.
- A name isn't a change to the story. It's the same Fox with the same hearts, she doesn't object, and it uses none of the night's room.
- Names change none of her decisions. With or without them, the same choices and questions get the same changes accepted and stopped, the same ideas, and the same details in her story.
- Names are saved with the game, and a new game has none.

Spaces at a name's ends are dropped, and the rest is shown as typed. A name that breaks one of these rules is refused with a sentence that says why, and nothing changes.

- It has 1 to 12 characters, and begins with a letter. A letter and its accents are one character, however they were typed.
- It has only letters, in any alphabet and with or without accents, spaces, hyphens, and straight or curly apostrophes.
- Ignoring case, it isn't Nell, one of the six people at school, or either other animal's name or usual word.

**Her final telling uses only details from your tellings, or ones that she has suggested aloud.** For each part she takes the told version with the most hearts, unless she has suggested a bolder one. The page says where each came from. It's her own idea only if she suggested it before you told it.

She may suggest a detail that you told and dropped, unasked or in answer to you, and even with "I thought of that myself". It's offered and weighed as her idea. The last night says that she asked for it back, with the night of her suggestion, whether or not you told it again. That goes for games that were already saved too.

**The same goes for her words.** Each creature, object, event and saying in her telling was in a line that you told in that game, or in a suggestion that she made aloud in it. Her manner is her own, such as "you have to gasp".

- If you've told a detail, even once, she retells your line, though the idea may still be credited to her. If she has only suggested it, she tells no more than her suggestion had.
- Her story's companion is in all of its parts.
- What she then says that she took from it doesn't lean on a line that you never told, either.

**And it goes for her chalk,** on the last night, on the morning's wall and in "As she told it".

- If you've told a detail, even once, she draws it as you did. If she has only suggested it, her drawing has no creature, object, event or saying that her suggestion didn't have.
- Signs are her manner: a heart, which may have a face or a plaster, a crown, a shield, a tear, eyes, a bubble or a question mark. The flying bed, the house, and the sky's moon and little stars are in every story.
- Your own chalk always goes by your line, on the wall and in the notebook, even when she stops it.

**The morning says what you found, and what she needed.** For each character, it gives the night on which you worked it out, or says that you never did. It names the three things that she needed, and says whether her story had each, had its first step, or had neither. Each of those has its own sentence at the gate, but only the thing itself adds to the count and the title.

**A game is forgotten only when you say yes to a question about that very game.** "Start over" in the notebook and "Begin again" at the school gate both ask first, and backing out changes nothing. The question opens clear of the button that asked it, with the focus on "Cancel". So tapping on in one spot, or pressing Enter again and again, never forgets a game.

**While your latest move is unsaved, the page says so,** whether storage is full or blocked. "This game isn't being saved on this device." has the top of the window to itself, above the notebook and the dialogs too. It can't be dismissed, and it's the only such notice.

- You can play on. The first move that finds room saves all of them, and the notice goes.
- If another tab saves meanwhile, or the save is cleared, this tab neither overwrites that nor drops its own moves. It goes on unsaved, with the notice, until it's reloaded.

**A saved game opens where it was,** with the same lines, answers, suggestions, questions and names, and the same details in her story. A game with no questions goes just as it did before you could ask any, and likewise a game with no names.

- A save needs no version yet. Whoever first changes a number, a day or a line must keep the past of games under way.
- Two tabs that save in the same instant may lose one move.
- If a save can't be read, the welcome says, "Your saved game couldn't be read, so this will be a new one." It says so on every visit until you begin a game, and never to someone with no save. The damaged text is left alone until then, when it's moved to the storage key `bookmark.unread`.

**Large text leaves room for the story.** With the browser's text at 150% on a phone of 360 by 640, or at 200% on 390 by 844, nothing is wider than the screen, the story has room for four lines, and no word but a name breaks in the middle. The picture shrinks, the choices come two to a row, and the page may scroll down. That layout is for any window less than 17.5 times as wide as the text's size, which is 280 pixels for ordinary text.

## Its limits

The owner has settled each of these as it stands.

- **A killed browser** can lose its last minute of moves, which may be several nights. The game then opens at an earlier point, with no notice.
- **A rollback** to a page from before there were questions can't read a game that has one, and likewise for names, even one that's been cleared. That page offers only a new game. The old one is then left in `bookmark.unread`, and today's page doesn't offer it back.
- **A save that's edited by hand** is replayed as far as the rules allow. A move that they don't allow is skipped with no notice, so taking one out can put the game back to night 1.
- **Turkish case.** Names are compared ignoring case, but ı and İ aren't paired with I and i. So "Işık" and "IŞIK" count as two names, and "PRİYA" is allowed.
- **Look-alike names** are allowed, such as "Mr-Bell", or "Mr Bell" with two spaces. One animal can be "O'Malley" while another is "O’Malley", and one can be "Dragon".
- **Other spaces, hyphens and apostrophes** are refused inside a name, which may only have the plain space, the keyboard's hyphen, and ', ‘ or ’. That leaves out a no-break space, the wide space of a Japanese keyboard, the hyphen U+2010, Hebrew's apostrophe U+05F3, and the invisible joiners in some Persian and Sinhala names. The reason given is still "A name can only have letters, spaces, hyphens and apostrophes."
- **Right-to-left names** are allowed, but aren't set apart from the English around them. So an apostrophe at the end of one, as in ג'ורג', is drawn at its other end.
- **A browser without CSS anchors** can't keep dialogs below the notice that the game is unsaved, so an open notebook hides it.
- **Large text on a phone held sideways** mostly keeps the usual layout, since the layout for large text goes by the window's width.

## What's proved

These hold for every way of playing, and for any list of moves in a save. "Where the proofs stop", below, has the gaps that they share.

**What was said** (tale.stet, cast.stet)

- Each line that you told, or that she stopped, is the script's line for its detail, with that night's companion, danger and names.
- When she corrects you, she quotes last night's line for that part, word for word, and the story goes back to that detail.
- The story changes from one night to the next just where she accepted a change.
- You can always tell a part like last time. She never objects to that, or to anything on the first night.

**Her answers** (tale.stet, temper.stet, beats.stet, details.stet)

- She accepts a change just if its strain fits that night's room, with the very numbers above.
- Her hearts are counted as above. She has none for a detail that you never told, and at least one for the version that she heard last.
- A change counts as her idea just if she has suggested it, and otherwise it's small or big as above.
- Each change that you've already tried tonight adds to the strain, whether she accepted or stopped it. Other nights' changes don't.
- More attachment never makes her readier to accept, and a better mood never makes her less ready. After a hard day, she won't give up a detail with four hearts or more, except for an idea of her own. After a good day she'll take a small change that's the night's first, unless she's clinging to that part or it has all five hearts.

**Your questions** (questions.stet, tale.stet, game.stet)

- A question is open just when the rules above say so. There's at most one a night, and none after night 12 or on the night after a no.
- She says yes just to a right guess, and no just to a wrong one. The right person is never crossed out.
- A character is known just if she has said yes about it, and it's dated to the night on which she did.
- Her opinion is the one that the rules above give. A new wish becomes that night's idea, and a reminder is of an idea that she really had, on that earlier night.
- Each question that you ask is recorded with her answer, under that night, and a game records no others.
- Asking changes no line and no hearts. It gives her a new idea only if her answer is a new wish.

**Names** (names.stet, tale.stet, game.stet, retelling.stet)

- Names change none of her decisions. Play the same moves without them, and you get the same changes accepted and stopped, the same hearts, ideas and answers, and the same details in her story. She may quote a different night, since a name changes a line's words.
- You can give a name only before the first line of one of your nights. It's then refused just if it fails the check of its length and characters, or is Nell, someone at school, or another animal's name or usual word. What that check allows is only tested.
- A name is kept as typed, less the spaces at its ends, for that animal alone and from that night on. Earlier nights keep their names.
- Naming adds no line, idea or question, and no other move changes a name.
- No two animals ever go by the same word.

**Moves and saves** (game.stet, app.stet)

- A move is made just if the rules allow it at that point, and a refused move changes nothing. No move alters or removes a line, an idea, a question or an answer.
- Choosing a detail adds one line. Telling the rest finishes that night like last time. A button that only goes on, such as "Turn out the light", adds nothing.
- Loading a save makes its moves again, in order, so all that was said still stands. A move that the rules don't allow is skipped, with no warning.
- A move is added to a save just if the rules allow it, and the save is still the one that you were looking at. Nothing writes the save but making a move and beginning a new game.
- The page begins a game only when it sees none, or after you've said yes to a question. That this forgets no game but the one you were asked about, even in a tab that's behind, is only tested.

**Her ideas and her story** (tale.stet, game.stet, retelling.stet, wall.stet)

- She has at most one idea a night, asked or not. It's her own place or touches her trouble, it's one that she hasn't had before, and the script has words for it.
- She doesn't tell her story until you've had all thirteen nights. By then, the game has stopped at lights out to show each of her ideas.
- On her night, a line counts as told only once the game has stopped at it, and so does what she took from her story. That the notebook has just those words is only tested.
- Her story has all six parts, and each is a detail that you told or she suggested. It's only tested that her words for them add nothing new.
- For each part she takes the told version with the most hearts, or her boldest idea if that's bolder. A tie in hearts goes to the version that she heard last.
- Each detail has the one credit that fits it. If she never suggested it, it's "You first told this", with the night on which you first did. Otherwise it has the night of her suggestion, and it's "she asked for it back" if you had told it by then, and "Her own idea" if you hadn't. The words for each credit are only tested.
- Her chalk for a detail is set to follow your line if you've told it, and otherwise her suggestion. Your own chalk is always set to follow your line. What then gets drawn is only tested.

### Where the proofs stop

- **At the screen.** They're about the game that the views are given. That the views draw its lines, quotations, ideas, questions, answers and names is only tested. So is that play.stet passes the right save, and that beginning again forgets only the game that the player was asked about.
- **At what comes next.** That going on leads to the right next screen is only tested, as is that every night has a lights out at which to ask.
- **At the script and the calendar.** The claims read the same tables of lines, details, days and who stands for whom as the code does, and fill in blanks with the same function. What's in those tables, and that the right name goes in each blank, is only tested.
- **At one version of the page.** A save holds moves and not their results, so no proof says that a later version replays it alike. Changing a number in the strain, the room or the hearts breaks a claim, and the tests below hold the rest.
- **At the browser's storage.** No proof says that the browser keeps a save. That the page says when a save has failed is only tested. Nothing locks a save against another tab, or against being edited by hand.
- **At a panic.** Nothing proves that the page never panics, and the proofs only cover moves that don't. Some indexes, ranges and sums are checked as it runs, mostly in the drawings and the views. It also checks as it runs that a night has had at most six changes, that her story and her opinions are only asked for after a whole night, and that a part has the detail that she wishes for. A save's shape is checked when it's read.

## What's only tested

- That saved games keep their past. saves.tests replays a whole old save for each trouble, with accepted and stopped changes, and compares its words, quotations, suggestions and last story with what's recorded in golden/. Between them they have every line and every suggestion. model.tests has its own copy of every number and every day, and plays random games against the real rules. **If a change fails either one, it would rewrite games that are under way,** so keep the old rules for those saves, and don't just update the test.
- Which bolder details are on offer, and when she makes a suggestion and which it is. The model covers these too.
- The words of your questions and her answers, that they keep their own night's characters, and which reason is given for a closed question. script/asking.tests checks that her no is the same whoever it really is, and that each person's few words match a whisper. The model also plays random games with questions, and inquiries.tests plays four whole ones on the page. That a half admission isn't a confession was checked by eye.
- That a game with no questions goes as it did before, by the old saves and the model.
- Which lengths and characters a name may have, the reason that's given for a refusal, and that a name can always be cleared. names.tests has these, and views/naming.tests has the dialog, a reload, a tab that's behind, and the longest names on a small phone.
- That a name stands in for its animal's word wherever that's said, and that what was said before keeps its words. named_games.tests plays games on the page, and saves.tests replays the old saves with all three animals named. The model also plays random games with names, in which her story's companion is always night 13's, so that she has heard its name.
- That a game with no names goes as it did before, by the old saves and the model.
- That a wrong guess is crossed out for that character alone, and all that the morning says of her three needs.
- That she quotes the first night on which you used those words.
- That her words come from what was said. her_telling.tests checks each word of every line that she can tell, for a detail that you told and for one that she only suggested. hearing.tests lists the asides, small words and rewordings that it allows her.
- That what she took from the story leans on no untold line. lessons.tests holds each lesson and confession against all 39 lines. Unless she's sure to have heard it, it may share no telling word with one, whatever its ending, and no three words in a row. The test lists the phrases that do so by chance and stand alone, such as "Mr Bell isn't hunting for me". It can't see a borrowing that's put in wholly different words.
- That her chalk comes from what was said. The drawings for her suggestions name the things in them. mural.tests puts all 21 in her story untold, and checks those names and any writing against her suggestion, wherever her story is drawn. It also checks that she draws as you did once you've told it, for her three places, the nine braver details and the mended star.
- That the welcome says when a save can't be read. play.tests cuts one off, and garbles it, at each of its characters.
- That the page says when a game is unsaved. unsaved.tests draws runs of moves, reloads, another tab and storage that fills and empties, and checks that the notice is clear of the page and its dialogs. test/blocked_storage.mjs plays with no storage at all.
- That large text fits. test/large_text.mjs sets the browser's text to both sizes, and measures the page after every move of the old saves, and in each dialog and menu.
- That every trouble can be fully answered, from any first reason, rescue and ending.
- What the page shows. saves.tests sees each of her 21 suggestions on the screen at lights out. playthrough.tests plays whole games, and checks each quotation against the lines that were on the screen on the night she names, and her story and its words against the wall, your lines and her suggestions. play.tests tries each way of beginning a game while another tab plays, and that neither one spot nor the Enter key can both ask and say yes, in eleven sizes of window. Other page tests cover the drawings, the notebook, the ending, reloads, two tabs, a tab that has fallen behind, double clicks and a small phone.

Whether she puts those words together to mean the same as you did, and whether the drawings look right and show what their names say, were only checked by eye.

## Where things are

All of this is in site/src, and it gives the story away. The scripts that drive the built site are in test/.

| | |
|-|-|
| details, temper, beats, tale, ideas, people, names, questions, retelling, game | The rules, in the order to read them |
| proofs/ | Lemmas for the claims in the files of the same names |
| calendar, days/ | What happens on each day of each trouble |
| cast, script/ | The story's words, and Nell's |
| play | The saved game |
| pose, wall, picture/ | The bedroom and the chalk drawings. Her own are in picture/suggestions |
| app, views/ | The words and the controls |
| golden/ | Old saves, and what happened in them |

The page uses Stet's look, icons, dialogs and tabs. None of the other parts fit it.
