import test_tabs { css, wait }

import ../details { Trouble }
import ../helpers/bookmark { stored_text }
import ../helpers/browsing {
  ask, choose, everybody, is_in_view, look_at_questions, next_night, open_game, press,
  why_nothing_is_open,
}
import ../helpers/moves { to_the_wall, until_dark }

with test_tabs

test "the first lights out explains asking, and says what each opinion is waiting for" {
  tab = open_game(:guilty, until_dark(1))
  expect tab.has_text(css(".tip"), "you may ask her one thing")
  expect look_at_questions(tab) == [
    "Who is Fox like?", "Who is the Dragon like?", "Work out the Dragon first.",
    "Work out Fox first.", "Work out Fox and the Dragon first.",
  ]
  next_night(tab)
  expect tab.count(css(".tip")) == 0
}

test "the six people have the same few words in every game" {
  tab = open_game(each(Trouble.all), until_dark(1))
  press(tab, "Ask her one thing")
  choose(tab, ["Who is the Dragon like?"])
  expect tab.texts(css(".choice .label")) == everybody
  expect tab.texts(css(".choice small")) == [
    "in Year Four", "new since Christmas", "wears glasses on a string", "her friend since nursery",
    "kept in at playtime", "has a wobbly tooth",
  ]
}

test "a suggestion that you asked for is said once, after your question" {
  tab = open_game(:guilty, until_dark(1))
  ask(tab, ["Who is Fox like?", "Sam"])
  next_night(tab)
  ask(tab, ["The rescue"])
  expect tab.texts(css(".nell, .you"))[1..] == [
    "You: How do you think the rescue should go?",
    "Nell: What if I had a little peek out? With a torch.",
  ]
}

test "nothing is open once she has turned to the wall" {
  expect why_nothing_is_open(open_game(:picked_on, to_the_wall))
    == "You can't ask her anything while she's turned to the wall."
}

test "a double click neither picks a person, nor says good night on backing out" {
  tab = open_game(:guilty, until_dark(2))
  before = stored_text(tab)
  press(tab, "Ask her one thing")
  for label in ["Who is Fox like?", "Callum"] { tab.click(css(".choice .label", text: label)) }
  wait(1s)
  for label in ["Never mind", "Good night, Nell"] { tab.click(label) }
  expect stored_text(tab) == before
}

test "Enter or Escape backs out without asking" {
  tab = open_game(:guilty, until_dark(2))
  press(tab, "Ask her one thing")
  choose(tab, ["Who is Fox like?"])
  tab.press(each("enter", "escape"))
  expect tab.is_visible("Ask her one thing") and tab.is_focused("Good night, Nell")
}

// Night 1 has the tip as well, night 3 has a suggestion, and night 8 has her longest whisper.
test "on a small phone, her whisper is in view as you pick a person, and then her answer is" {
  set_time_limit(2m)
  (trouble, night) = each(
    (Trouble.guilty, 4),
    (Trouble.guilty, 8),
    (Trouble.left_out, 1),
    (Trouble.left_out, 3),
    (Trouble.picked_on, 3),
  )
  tab = open_game(trouble, until_dark(night))
  tab.resize(360, 640)
  expect look_at_questions(tab, ["Who is Fox like?"]) == everybody
  press(tab, "Ask her one thing")
  choose(tab, ["Who is the Dragon like?"])
  expect is_in_view(tab, "#whisper", frame: ".words") and is_in_view(tab, ".picker")
  choose(tab, ["Mr Bell"])
  expect is_in_view(tab, ".you + .nell", frame: ".words")
}

test "her whisper stays in view with the phone on its side, where there's less room" {
  tab = open_game(:left_out, until_dark(3))
  tab.resize(640, 360)
  press(tab, "Ask her one thing")
  choose(tab, ["Who is Fox like?"])
  expect tab.bounding_box(css("#whisper")).y >= tab.bounding_box(css(".words")).y
}
