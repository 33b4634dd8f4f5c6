// Games with names, played on the page.
import test_tabs { BrowserTab, css }

import ./game { Move }
import ./helpers/browsing {
  ask, choose, give_name, go_on_to_morning, hear_her_story, last_said, look_at_questions,
  next_night, offered, on_the_wall, open_game, press,
}
import ./helpers/moves { nights, until_dark }

with test_tabs

fn steering(name: Str) -> Text {
  "One night Nell's bed floated out of the window, with {name} at the end of it, doing the steering."
}

fn hearts(tab: BrowserTab) -> Int { tab.count(css(".question .full")) }

fn finish_the_night(tab: BrowserTab) {
  for label in ["Tell the rest like last time", "Turn out the light"] { press(tab, label) }
}

test "Fox is Pickle from the first line to the morning, and not in the next game" {
  set_time_limit(3m)
  tab = open_game(:guilty, [])
  give_name(tab, "fox", " Pickle ")
  expect offered(tab) == ["Pickle", "Bear", "Owl"] and tab.is_visible("Give a name")
  choose(tab, ["Pickle"])
  expect tab.texts(css(".line")) == [steering("Pickle")]
  expect last_said(tab) == "Pickle is good. Pickle can have the cold end."
  expect on_the_wall(tab, "fresh") == ["fox"]
  for label in [
    "Over the sea", "The Dragon", "It's just wicked", "She hides", "It was all a dream",
  ] {
    expect not tab.is_visible("Give a name")
    expect offered(tab).has("It wants Pickle") == (label == "It's just wicked")
    choose(tab, [label])
  }

  press(tab, "Turn out the light")
  expect last_said(tab) == "Pickle didn't do anything, you know. Pickle was only standing there."
  expect look_at_questions(tab).has("Work out Pickle first.")
  expect ask(tab, ["Who is Pickle like?", "Sam"]).starts_with("Pickle might be a bit like Sam.")
  expect tab.texts(css(".you")) == ["You: Is Pickle a bit like Sam?"]

  press(tab, "Good night, Nell")
  choose(tab, ["Bear"])
  expect tab.texts(css("q")) == [steering("Pickle")]
  press(tab, "Rub it out, and tell it her way")
  expect tab.texts(css(".line")) == [steering("Pickle")]
  finish_the_night(tab)

  for _ in 3..=13 { next_night(tab) }
  press(tab, "Good night, Nell")
  expect not tab.is_visible("Give a name")
  hear_her_story(tab, as_far_as: :companion)
  expect last_said(tab)
    == "Once upon a time it was me. And my bed went out the window, and Pickle did the steering."
  hear_her_story(tab)
  go_on_to_morning(tab)
  expect tab.texts(css(".who p"))[0] == "Pickle was Sam, her friend, who got the blame."
  press(tab, "Begin again, with a different trouble")
  press(tab, "Forget these nights")
  expect offered(tab) == ["Fox", "Bear", "Owl"]
}

test "each name stays with its own animal, and with its hearts" {
  set_time_limit(2m)
  tab = open_game(:guilty, nights(2))
  give_name(tab, "fox", "Pickle")
  give_name(tab, "bear", "Zoë")
  expect tab.texts(css(".choice > *"))
    == ["Pickle", "like last time", "Zoë", "small change", "Owl", "small change"]
  expect hearts(tab) == 4
  choose(tab, ["Zoë"])
  expect tab.texts(css(".reasons strong")) == ["She lets it in"]
  expect last_said(tab) == "Zoë has to sit in the middle, or we'll go round in circles."
  finish_the_night(tab)
  expect tab.texts(css("#whisper"))
    == ["Nell: Zoë isn't allowed out at playtime this week. Nor is Sam. It's going round."]

  for _ in 4..=5 { next_night(tab) }
  press(tab, "Good night, Nell")
  expect offered(tab) == ["Pickle", "Zoë", "Owl"]
  choose(tab, ["Pickle"])
  expect tab.texts(css(".reasons strong")) == ["She lets it in"]
  expect tab.texts(css(".line")) == [steering("Pickle")]
}

test "clearing a name brings back the usual word, and she lets you tell it" {
  tab = open_game(:guilty, [Move.name(:fox, "Pickle")] + nights(1))
  for label in ["Give a name", "Clear the name"] { press(tab, label) }
  expect tab.texts(css("[data-kind=usual] > *")) == ["Fox", "like last time"] and hearts(tab) == 3
  choose(tab, ["Fox"])
  expect tab.texts(css(".line")) == [steering("Fox")] and tab.count(css(".reasons")) == 0
}

test "what was said before a name was changed keeps its words, in a quotation and the notebook" {
  first_night =
    [Move.name(:fox, "Pickle")] + until_dark(1) + [:ask(:guess(:companion, :sam)), :go_on]
  tab = open_game(:guilty, first_night)
  give_name(tab, "fox", "Pip")
  expect last_said(tab).ends_with("Pickle has to be allowed to come.")
  choose(tab, ["Bear"])
  expect last_said(tab).ends_with("Last night you said, {steering("Pickle")}")
  press(tab, "Rub it out, and tell it her way")
  finish_the_night(tab)
  next_night(tab)

  tab.click("Notebook")
  expect tab.texts(css(".notebook .nell, .notebook .you")).filter(it => it.contains(" Pi")) == [
    "Nell: Pip isn't allowed out at playtime this week. Nor is Sam. It's going round.",
    "Nell: Pickle didn't do anything, you know. Pickle was only standing there.",
    "You: Is Pickle a bit like Sam?",
    "Nell: Pickle might be a bit like Sam. They both like the same biscuits.",
  ]
  tab.click("Who's who")
  expect tab.texts(css("[data-character=companion] h3")) == ["Pip"]
  tab.click("Tellings")
  expect tab.texts(css(".notebook .line:first-of-type")) == ["Pip", "Pip", "Pickle"].map(steering)
  oldest = tab.attribute(css(".notebook article:last-of-type .mural"), "aria-label")
  expect oldest?.contains("Pickle the fox") == true
}

test "a name that's given on the last of your nights is in her story and the morning" {
  tab = open_game(:guilty, nights(12, story: [:owl, :sea, :dragon, :greedy, :pillow, :dream]))
  give_name(tab, "owl", "Hoot")
  for label in ["Tell it all like last time", "Turn out the light", "Good night, Nell"] {
    press(tab, label)
  }

  hear_her_story(tab, as_far_as: :companion)
  expect last_said(tab).ends_with("and Hoot had the map.")
  hear_her_story(tab)
  expect not tab.screen().contains("Owl")
  go_on_to_morning(tab)
  expect tab.texts(css(".who p"))[0] == "Hoot was Sam, her friend, who got the blame."
}
