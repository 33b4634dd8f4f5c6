// Whole games with questions, played on the page.
import test_tabs { css }

import ./helpers/browsing {
  ask, choose, everybody, go_on_to_morning, hear_her_story, last_said, look_at_questions,
  next_night, open_game, press, why_nothing_is_open,
}
import ./helpers/moves { until_dark }

with test_tabs

const fox = "Who is Fox like?"
const dragon = "Who is the Dragon like?"
const to_the_danger: List<Str> = ["Fox", "Over the sea", "The Dragon"]

test "a wrong guess, and then a right one, are there in the morning" {
  set_time_limit(3m)
  tab = open_game(:guilty, until_dark(2))
  expect ask(tab, [fox, "Theo"]).starts_with("No.")
  next_night(tab)
  for _ in 0..2 {
    expect tab.texts(css(".nell")) == [
      "Nell: Fox isn't allowed out at playtime this week. Nor is Sam. It's going round.",
      "Nell: Tomorrow the bed could go where they grow umbrellas. In fields.",
    ]
    expect why_nothing_is_open(tab)
      == "You guessed wrong last night, so she wants no questions tonight."
    tab.reload()
  }

  next_night(tab)
  expect look_at_questions(tab, [fox]) == everybody[..5] + ["She said no."]
  expect look_at_questions(tab, [dragon]) == everybody
  expect ask(tab, [fox, "Sam"]) == "Fox might be a bit like Sam. They both like the same biscuits."
  expect why_nothing_is_open(tab) == "That was your one question for tonight."
  next_night(tab)
  expect look_at_questions(tab) == [
    dragon,
    "The rescue",
    "You know that Fox is Sam.",
    "Work out the Dragon first.",
    "Work out the Dragon first.",
  ]
  next_night(tab)
  expect last_said(tab) == "What if the Dragon has lost something, and it's only looking?"
  spent = "She has made a suggestion tonight."
  expect look_at_questions(tab) == [dragon, "You know that Fox is Sam.", spent, spent, spent]

  for _ in 7..=13 { next_night(tab) }
  press(tab, "Good night, Nell")
  hear_her_story(tab)
  press(tab, "Say nothing, and wait")
  expect tab.texts(css(".nell"))[0] == "Nell: It's only a story. But I did think some things."
  press(tab, "Tuck her in")
  expect tab.texts(css(".who small"))
    == ["You worked out Sam on the first Thursday.", "You never worked out Mr Bell."]
  expect tab.texts(css(".needed dt, .needed dd")) == [
    "It's sad, not angry",
    "Her story had its first step, “It's lost something”.",
    "She owns up",
    "Her story had its first step, “She peeks out”.",
    "They go back to help",
    "Her story had neither it nor its first step.",
  ]
  expect tab.has_text(css(".needs"), "held 0 of") and tab.is_visible("Somewhere safe to land")
  expect tab.texts(css(".line")) == [
    "Mr Bell is on the gate, still very tall, but Nell can see that he's missing something. She only says good morning to him, but she says it to his face, and not to his shoes. The jam jar stays under her bed, half made. You'll tell it again tonight.",
  ]
}

test "asking leads her to the boldest rescue, which reaches her story untold" {
  set_time_limit(3m)
  tab = open_game(:guilty, until_dark(1))
  ask(tab, [fox, "Sam"])
  next_night(tab)
  expect ask(tab, ["The rescue"]) == "What if I had a little peek out? With a torch."
  press(tab, "Good night, Nell")
  choose(tab, to_the_danger + ["It's just wicked"])
  expect tab.texts(css("[data-kind=her_idea] > *")) == ["She peeks out", "her idea"]
  choose(tab, ["She peeks out", "It was all a dream"])
  expect tab.texts(css(".reasons strong")) == ["She lets it in"]
  press(tab, "Turn out the light")

  for _ in 4..=5 { next_night(tab) }
  expect ask(tab, ["The rescue"]).starts_with("I want to hear it again")
  for _ in 6..=7 { next_night(tab) }
  wish = "What if I came out and said it was me? I thought of that myself."
  expect ask(tab, ["The rescue"]) == wish
  for _ in 8..=9 { next_night(tab) }
  expect ask(tab, ["The rescue"]) == "I told you on the first Sunday. I said, “{wish}”"

  for _ in 10..=13 { next_night(tab) }
  press(tab, "Good night, Nell")
  hear_her_story(tab)
  expect tab.texts(css(".nell"))[5] == "Nell: So I came out, and I said, it was me. It was ME."
  expect tab.texts(css(".source"))[4] == "Her own idea, from the first Sunday"
  go_on_to_morning(tab)
  expect tab.has_text(css(".needs"), "held 1 of")
}

test "the danger stays known as the Giant, and with both known she has opinions on the ending" {
  set_time_limit(3m)
  tab = open_game(:left_out, until_dark(2))
  ask(tab, [dragon, "Marnie"])
  giant: List<Str> = ["Fox", "Over the sea", "The Giant"]
  next_night(tab, giant)
  expect look_at_questions(tab)[..2] == [fox, "You know that the Giant is Marnie."]
  tab.click("Notebook")
  expect tab.texts(css(".notebook article:nth-last-of-type(2) .you"))
    == ["You: Is the Dragon a bit like Marnie?"]
  tab.click("Who's who")
  expect tab.texts(css("[data-character=danger] h3, .known"))
    == ["The Giant", "Known to be Marnie, since the first Tuesday."]
  tab.click("Close")

  next_night(tab)
  ask(tab, [fox, "Priya"])
  next_night(tab, giant + ["It's been watching"])
  expect ask(tab, ["The ending"]) == "What if we didn't shut the window all the way, at the end?"
  for _ in 6..=7 { next_night(tab) }
  expect ask(tab, ["The reason"])
    == "What if the Giant is new, and hasn't got anybody? I thought of that myself."
  next_night(tab)
  expect why_nothing_is_open(tab)
    == "You know that Fox is Priya. You know that the Giant is Marnie. She has no opinions after a hard day."
  next_night(tab, giant + ["It's new, and lonely"])
  expect ask(tab, ["The reason"]).starts_with("It's right as it is.")
  for _ in 10..=13 { next_night(tab) }
  expect why_nothing_is_open(tab) == "No more questions. She's saving her words for tomorrow."
}

test "a dropped reason that she wishes for is asked back, and her own ideas move up" {
  set_time_limit(3m)
  tab = open_game(:guilty, until_dark(1))
  next_night(tab, to_the_danger + ["It's lost something"])
  next_night(tab, to_the_danger + ["It's just wicked"])
  next_night(tab)
  ask(tab, [dragon, "Mr Bell"])
  next_night(tab)
  expect ask(tab, ["The reason"]) == "What if the Dragon has lost something, and it's only looking?"

  var unasked = List<(Int, Text)>()
  for night in 6..=13 {
    next_night(tab)
    if tab.count(css(".nell")) > 1 { unasked.push((night, last_said(tab))) }
  }

  expect unasked == [
    (6, "What if I had a little peek out? With a torch."),
    (10, "What if I sent the Dragon a picture, at the end?"),
  ]
  press(tab, "Good night, Nell")
  hear_her_story(tab)
  expect tab.texts(css(".source"))[3]
    == "You had told this, and she asked for it back on the first Friday"
  expect tab.texts(css(".nell"))[4] == "Nell: And it was looking and looking for its star."
  expect tab.count(css(".room [data-detail=searching] [data-thing=star]")) == 1
}
