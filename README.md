# Tell It Like Last Time

Something is wrong at school, and Nell, who is six, won't say what. For thirteen nights you tell her a story about a flying bed, and chalk it on her wall. She wants it the same every night, and corrects you when it isn't. Work out from her remarks who the characters stand for, and change the story a little at a time. On the fourteenth night she tells it herself, and you hear what she took from it.

    stet run --watch    # serves it at http://127.0.0.1:8080
    stet test           # needs Node 22.15 or later, and Chromium
    stet release        # writes the site to site/dist

Each night, pick one way to tell each of the story's six parts. The notebook has her remarks, every past telling and some advice. The game is saved in the browser after each move. There are three different troubles, and what helps with one is the wrong lesson for another.

It's written in Stet, whose pages are experimental. It has only been tried in Chromium.

## The rules that it keeps

**Her corrections quote a version that you really told.** A line counts as told once she has let you finish it. One that she stopped doesn't count.

**She accepts or resists each change by her attachment to the detail, and by what happened that day.** Nothing is random but which trouble you get first. She accepts a change if its strain is no more than the day's room.

- The strain is her hearts for the old detail, from 1 to 5. Add 1 for a small change, 3 for a big leap or nothing for her own idea, and 2 for each change that you've already tried that night.
- The room is 2 after a hard day, 4 after an ordinary one and 5 after a good one. It's 2 more for a part that the day has left her curious about, and 2 less for one that she's clinging to.
- A detail gains a heart on each night that it's told, up to a limit for its part, and loses one on each night that it's left out. Having to defend it adds one more for a night, and her own ideas start with up to three.

**Her final telling uses only details from your tellings, or ones that she has suggested aloud.** For each part she takes the told version with the most hearts, unless she has suggested a bolder one. The page says where each came from.

**The same goes for her words.** Each creature, object, event and saying in her telling was in a line that you told in that game, or in a suggestion that she made aloud in it. Her manner is her own, such as "you have to gasp".

- If you've told a detail, even once, she retells your line, though the idea may still be credited to her. If she has only suggested it, she tells no more than her suggestion had.
- The companion that she chose for her story is the one in all of its parts.
- What she then says that she took from it doesn't lean on a line that you never told, either.
- This doesn't cover the chalk. Each detail has one drawing, which may show more than she says.

## What's proved

These hold for every way of playing. A saved game is a list of moves that's replayed through the same rules.

- Each correction holds the exact words of a line from an earlier night, and the story goes back to that line's detail. Telling a line never alters an earlier one. (tale.stet)
- The story changes from one night to the next just where she accepted a change. She never objects on the first night, or to a detail that's the same as last time. (tale.stet)
- Her answer to each change is that of one rule, which is given her attachment to the old detail and that night's day. (tale.stet)
- Under that rule, more attachment never makes her readier to accept, and a better mood never makes her less ready. After a hard day, she won't give up a detail with four hearts or more, except for an idea of her own. After a good day she'll take a small change that's the night's first, unless she's clinging to that part or it has all five hearts. (temper.stet)
- Her story has all six parts, and each is a detail that you told, or that's recorded as her suggestion, on the night that's given as its source. (retelling.stet)
- She doesn't tell it until you've had all thirteen nights. (game.stet)

## What's only tested

- The exact numbers above, how hearts are counted, and which version she picks for her story.
- When she makes a suggestion and what it is, and that the page shows it.
- That her words come from what was said. her_telling.tests checks each word of every line that she can tell, for a detail that you told and for one that she only suggested. hearing.tests lists the asides, small words and rewordings that it allows her. lessons.tests checks that what she took from an idea borrows no words from your line for it.
- That every trouble can be fully answered, from any first reason, rescue and ending.
- What the page shows. playthrough.tests plays whole games, and checks each quotation against the lines that were on the screen on the night she names, and her story and its words against the wall, your lines and her suggestions. Other page tests cover the drawings, the notebook, the ending, reloads, two tabs, double clicks and a small phone.

Whether she puts those words together to mean the same as you did, and whether the drawings look right, were only checked by eye.

## Where things are

All of this is in site/src, and it gives the story away.

| | |
|-|-|
| details, temper, beats, tale, ideas, retelling, game | The rules, in the order to read them |
| calendar, days/ | What happens on each day of each trouble |
| cast, script/ | The story's words, and Nell's |
| play | The saved game |
| pose, wall, picture/ | The bedroom and the chalk drawings |
| app, views/ | The words and the controls |

The page uses Stet's look, icons, dialogs and tabs. None of the other parts fit it.
