import test_tabs { BrowserTab, css }

import ../details { Detail, Part, Trouble }
import ../helpers/browsing {
  ask, choose, go_on_to_morning, hear_her_story, how_she_looks, last_said, next_night, on_the_wall,
  open_at, open_game, press,
}
import ../helpers/moves { fortnight, until_dark }

with test_tabs

// This is just what a child who's being picked on needs to hear.
const standing_up: List<(Int, Detail)> = [
  (2, :showing_off), (3, :hold_hands), (5, :light_on), (7, :say_stop), (10, :tell_all),
  (11, :no_fault),
]

test "she tells it a part at a time, and the page says where each came from" {
  tab = open_at(:her_greeting, fortnight(:picked_on, standing_up))
  expect tab.texts(css("h2")) == ["Sunday night 14 of 14"] and on_the_wall(tab, "fresh").is_empty()
  hear_her_story(tab)
  expect on_the_wall(tab, "fresh")
    == ["fox", "jellies", "dragon", "no_fault", "say_stop", "tell_all"]
  expect tab.texts(css(".nell"))[5]
    == "Nell: So I stood up, like this, and I said STOP. I don't LIKE it."
  expect tab.texts(css(".source")) == [
    "You first told this on the first Monday",
    "Her own idea, from the first Wednesday",
    "You first told this on the first Monday",
    "You first told this on the second Thursday",
    "You first told this on the first Sunday",
    "You first told this on the second Wednesday",
  ]
  press(tab, "Say nothing, and wait")
  expect tab.texts(css(".taken-from"))
    == ["It's not her fault", "She says stop", "She tells a grown-up"]
  expect tab.texts(css(".nell"))[0].contains("Callum takes my things")
  expect tab.texts(css(".nell"))[2].contains("I'm allowed to say stop")
}

test "the same rescue teaches the wrong lesson to a child with a different trouble" {
  tab = open_at(:her_greeting, fortnight(:left_out, [
    (2, :pillow), (3, :hold_hands), (10, :say_stop),
  ]))
  hear_her_story(tab)
  press(tab, "Say nothing, and wait")
  expect tab.texts(css(".nell"))[0] == "Nell: It's only a story. But I did think some things."
  expect tab.texts(css(".nell"))[2] == "Nell: I'm going to tell Marnie to STOP playing with Priya."
}

test "the morning shows what came of it, and who was who" {
  tab = open_at(:morning, fortnight(:picked_on, standing_up[..5] + [(13, :owl)]))
  expect tab.texts(css(".outcome")) == ["Most of the way there"]
  expect tab.texts(css(".needs"))
    == ["Her story held 2 of the 3 things that she most needed to hear."]
  expect tab.texts(css(".needed dt"))
    == ["It's not her fault", "She says stop", "She tells a grown-up"]
  expect tab.texts(css(".needed dd")) == [
    "Her story had its first step, “It likes to feel big”.",
    "Her story had it.",
    "Her story had it.",
  ]
  expect tab.has_text(css(".line"), "The yellow hat comes out of her bag")
  expect tab.has_text(css(".line"), "the pigeons leave")
    and tab.has_text(css(".line"), "tells it all")
  expect tab.texts(css(".who p")) == [
    "Owl was Theo, her friend, who sees it all and is frightened too.",
    "The Dragon was Callum, the big boy who picks on her.",
  ]
  expect tab.count(css("figure:first-child [data-detail=hide]")) == 1
  expect tab.count(css("figure:last-child [data-detail=say_stop]")) == 1
}

// She has suggested holding hands, so her story has the companion's name in its rescue.
test "her telling names her own companion, and the morning compares it with the first night" {
  tab = open_at(:her_greeting, fortnight(:picked_on, [(2, :forest), (13, :owl)]))
  hear_her_story(tab)
  expect tab.texts(css(".nell"))[5]
    == "Nell: So me and Owl both stood up, and we held hands. Like this."
  go_on_to_morning(tab)
  expect tab.count(css("figure:first-child [data-detail=sea]")) == 1
}

test "a danger that came too late isn't the one that the morning explains" {
  tab = open_at(:morning, fortnight(:guilty, [(13, :giant)]))
  expect tab.texts(css(".who p"))[1]
    == "The Dragon was Mr Bell, the teacher whose snow globe she broke."
}

test "one thing that she needed is enough for her to say what's wrong" {
  tab = open_at(:what_she_took, fortnight(:guilty, [(2, :peek), (7, :own_up)]))
  expect tab.texts(css(".nell"))[0].contains("It was me that broke Mr Bell's snow globe")
  expect tab.texts(css(".nell"))[2].contains("You can say it was you, and the sky stays up.")
}

// One part of her story, with what the page says of it, and the last thing that she said on the
// night that it's credited to.
data Retold { line: Text, source: Text, suggestion: Text }

fn hear_part(tab: BrowserTab, part: Part, credited_night: Int) -> Retold {
  hear_her_story(tab)
  line = tab.texts(css(".nell"))[1 + Int(part)]
  source = tab.texts(css(".source"))[Int(part)]
  tab.click("Notebook")
  said = tab.texts(css(".notebook article:nth-last-of-type({credited_night}) .nell"))
  Retold { line, source, suggestion: said.last() else panic("she said nothing that night") }
}

// Those of these things that are in her line, but weren't in her suggestion.
fn Retold.adds(self, things: [Str]) -> List<Text> {
  things.filter(it => @line.contains(it) and not @suggestion.contains(it)).map(it => Text(it))
}

test "an idea that you never told has no star unless she suggested one" {
  reason = hear_part(open_at(:her_greeting, fortnight(:guilty, [])), :reason, 6)
  expect reason.source == "Her own idea, from the first Saturday"
  expect reason.adds(["star"]) == [] and reason.line.contains("lost something")
}

test "an idea that you never told has no knees unless she suggested them" {
  rescue = hear_part(open_at(:her_greeting, fortnight(:picked_on, [])), :rescue, 10)
  expect rescue.source == "Her own idea, from the second Wednesday"
  expect rescue.adds(["knees"]) == [] and rescue.line.contains("held hands")
}

test "an ending that she stopped, and then suggested, has nothing from the stopped line" {
  tab = open_at(:her_greeting, fortnight(:guilty, [(2, :letter)], stopped: [(8, :mend)]))
  ending = hear_part(tab, :ending, 9)
  expect ending.source == "Her own idea, from the second Tuesday"
  expect ending.adds(["glue", "crack", "shone"]) == [] and ending.line.contains("mended")
}

test "a rescue that she stopped, and then suggested, has nothing from the stopped line" {
  tab = open_at(:her_greeting, fortnight(:guilty, [(2, :peek)], stopped: [(8, :own_up)]))
  rescue = hear_part(tab, :rescue, 9)
  expect rescue.source == "Her own idea, from the second Tuesday"
  expect rescue.adds(["sorry", "sky"]) == [] and rescue.line.contains("it was me")
}

test "trying her idea on a night when she stops you doesn't give her the star" {
  tab = open_at(:her_greeting, fortnight(:guilty, [], stopped: [(8, :searching)]))
  reason = hear_part(tab, :reason, 6)
  expect reason.source == "Her own idea, from the first Saturday"
  expect reason.adds(["star"]) == [] and reason.line.contains("lost something")
}

test "once you've told her idea, even only once, it has your star and is still credited to her" {
  changes = each([(9, Detail.searching)], [(13, Detail.searching)])
  reason = hear_part(open_at(:her_greeting, fortnight(:guilty, changes)), :reason, 6)
  expect reason.source == "Her own idea, from the first Saturday"
  expect reason.line == "Nell: And it was looking and looking for its star."
}

test "a detail that you told and dropped before she suggested it isn't called her own idea" {
  tab = open_at(:her_greeting, fortnight(:guilty, [(2, :searching), (3, :wicked)]))
  reason = hear_part(tab, :reason, 6)
  expect reason.suggestion == "Nell: What if the Dragon has lost something, and it's only looking?"
  expect reason.source == "You had told this, and she asked for it back on the first Saturday"
}

test "she's said to have asked for it back, whether or not you then told it again" {
  (changes, credit) = each(
    (
      [(2, Detail.searching), (3, :wicked), (7, :searching)].list(),
      "You had told this, and she asked for it back on the first Saturday",
    ),
    (
      [(2, Detail.searching), (3, :wicked)].list(),
      "You had told this, and she asked for it back on the first Saturday",
    ),
    ([(2, Detail.searching)].list(), "You first told this on the first Tuesday"),
    ([(7, Detail.searching)].list(), "Her own idea, from the first Saturday"),
  )
  reason = hear_part(open_at(:her_greeting, fortnight(:guilty, changes)), :reason, 6)
  expect reason.line == "Nell: And it was looking and looking for its star."
  expect reason.source == credit
}

test "a wish that she made in answer to you counts as asking for it back" {
  set_time_limit(2m)
  tab = open_game(:guilty, until_dark(1))
  ask(tab, ["Who is the Dragon like?", "Mr Bell"])
  for reason in ["It's lost something", "It's just wicked"] {
    next_night(tab, ["Fox", "Over the sea", "The Dragon", reason])
  }

  for _ in 4..=5 { next_night(tab) }
  expect ask(tab, ["The reason"]).contains("has lost something")
  next_night(tab, ["Fox", "Over the sea", "The Dragon", "It's lost something"])
  for _ in 7..=13 { next_night(tab) }
  press(tab, "Good night, Nell")
  expect hear_part(tab, :reason, 5).source
    == "You had told this, and she asked for it back on the first Friday"
}

test "she may claim an ending that you told and dropped, and it's offered as her idea" {
  save = fortnight(:guilty, [(6, :letter), (9, :mend), (10, :letter)], stopped: [(8, :mend)])
  tab = open_at(:lights_out(10), save)
  expect last_said(tab) == "What if we went back and mended it? I thought of that myself."
  press(tab, "Good night, Nell")
  choose(tab, ["Fox", "Over the sea", "The Dragon", "It's just wicked", "She hides"])
  expect tab.texts(css("[data-kind=her_idea] .label")) == ["They go back to help"]
  expect tab.texts(css("[data-kind=her_idea] small")) == ["her idea"]

  ending = hear_part(open_at(:her_greeting, save), :ending, 10)
  expect ending.line.contains("glue")
  expect ending.source == "You had told this, and she asked for it back on the second Wednesday"
}

test "a parent who did tell the knees, the sky or the glue still hears them" {
  tab = open_at(:her_greeting, fortnight(:picked_on, [(3, :hold_hands)]))
  hear_her_story(tab)
  expect tab.texts(css(".nell"))[5] == "Nell: So me and Fox held hands, even with the knees."

  other =
    open_at(:her_greeting, fortnight(:guilty, [(2, :peek), (6, :letter), (7, :own_up), (9, :mend)]))
  hear_her_story(other)
  expect other.texts(css(".nell"))[5..] == [
    "Nell: So I came out, and I said, it was me, I'm sorry. And the sky stayed up.",
    "Nell: And we went back with the glue, and it had cracks, and it still shone. The end.",
  ]
}

test "what she took from a rescue that she stopped doesn't lean on the stopped line" {
  save = fortnight(:guilty, [(2, :peek)], stopped: [(8, :own_up)])
  lesson = open_at(:what_she_took, save).texts(css(".nell"))[2]
  expect lesson == "Nell: You can say it was you. And then it stops being Sam."
}

// The morning has her say "six words", so she needs six of her own if she never heard yours.
test "she doesn't count the words of a question that nobody asked" {
  save = fortnight(:left_out, [(2, :wave)], stopped: [(8, :invite)])
  lesson = open_at(:what_she_took, save).texts(css(".nell"))[2]
  expect lesson
    == "Nell: You can just ask. Can I play with you two? It's only six words. I counted."
}

test "what she took from peeking out has nothing from owning up" {
  tab = open_at(:what_she_took, fortnight(:guilty, []))
  expect tab.texts(css(".taken-from"))[1] == "She peeks out"
  expect tab.texts(css(".nell"))[2]
    == "Nell: I could look at Mr Bell when he does the register. I've been looking at his shoes."
}

test "a screen reader is told how she looks as she tells it, as she talks, and in the morning" {
  tab = open_at(:her_line(:ending), fortnight(:guilty, [(2, :searching), (3, :wicked)]))
  expect how_she_looks(tab) == "Nell is sitting up, with a chalk in her hand."
  press(tab, "Say nothing, and wait")
  expect how_she_looks(tab) == "Nell is in bed, looking up at the wall."
  press(tab, "Tuck her in")
  expect how_she_looks(tab) == "Nell's bed is empty."
}

test "the headings over what she took are a level lower in the notebook than on the page" {
  tab = open_at(:what_she_took, fortnight(:guilty, [(2, :searching), (3, :wicked)]))
  headings: List<Text> = ["It's lost something", "She peeks out", "It was all a dream"]
  expect tab.texts(css(".words h3")) == headings and tab.count(css(".words h4")) == 0
  for label in ["Notebook", "Tellings"] { tab.click(label) }
  expect tab.texts(css(".notebook h4")) == headings
  expect tab.texts(css(".notebook article:first-of-type h3")) == ["Night 14, the second Sunday"]
}

test "one thing that she needed opens the window a crack" {
  tab = open_at(:morning, fortnight(:guilty, [(2, :peek), (7, :own_up)]))
  expect tab.texts(css(".outcome")) == ["A window open a crack"]
}
