// One game in two tabs. For a new game that races another tab, see beginning_again.tests.
import test_tabs { css, open_tab, wait }

import ./helpers/bookmark { store_game, stored_text }
import ./helpers/browsing {
  ask, choose, everybody, give_name, last_said, look_at_questions, next_night, offered, open_game,
  press, why_nothing_is_open,
}
import ./helpers/moves { nights, to_the_wall, until_dark }

with test_tabs

test "two tabs tell one story between them" {
  first = open_game(:guilty, [])
  second = open_tab("/")
  choose(first, ["Owl"])
  choose(second, ["Over the sea"])
  expect first.count(css(".line")) == 2 and first.texts(css(".line")) == second.texts(css(".line"))
}

test "turning out the light in two tabs at once doesn't skip her suggestion" {
  told = nights(2) + [:tell_the_rest]
  tab = open_game(:left_out, told)
  store_game(tab, :left_out, told + [:go_on], is_heard: false)
  press(tab, "Turn out the light")
  expect last_said(tab).starts_with("Tomorrow the bed could go where the lost socks go.")
  press(tab, "Good night, Nell")
  expect tab.texts(css("h2")) == ["Thursday night 4 of 14"]
}

test "a tab that has fallen behind catches up, and doesn't tell a night that it never showed" {
  tab = open_game(:left_out, nights(1))
  store_game(tab, :left_out, nights(5), is_heard: false)
  press(tab, "Tell it all like last time")
  expect tab.texts(css("h2")) == ["Saturday night 6 of 14"] and tab.count(css(".line")) == 0
}

test "a welcome that has fallen behind doesn't erase the game in another tab" {
  tab = open_tab("/")
  store_game(tab, :left_out, nights(5), is_heard: false)
  press(tab, "Go upstairs")
  expect tab.texts(css("h2")) == ["Saturday night 6 of 14"]
}

test "a guess in a tab that hasn't heard of tonight's guess only brings it up to date" {
  fifth = to_the_wall + [:go_on, :tell_the_rest, :go_on]
  tab = open_game(:picked_on, fifth)
  store_game(tab, :picked_on, fifth + [:ask(:guess(:danger, :theo))], is_heard: false)
  theirs = stored_text(tab)
  expect ask(tab, ["Who is the Dragon like?", "Callum"]).starts_with("No.")
  expect tab.texts(css(".you")) == ["You: Is the Dragon a bit like Theo?"]
  expect stored_text(tab) == theirs

  for _ in 6..=7 { next_night(tab) }
  expect look_at_questions(tab, ["Who is Fox like?"]) == everybody
  expect look_at_questions(tab, ["Who is the Dragon like?"]) == everybody[..5] + ["She said no."]
}

test "a question in another tab shuts the list of people in this one" {
  first = open_game(:guilty, until_dark(2))
  second = open_tab("/")
  press(first, "Ask her one thing")
  choose(first, ["Who is Fox like?"])
  expect ask(second, ["Who is Fox like?", "Sam"]) == last_said(first)
  expect why_nothing_is_open(first) == "That was your one question for tonight."
}

test "a name outlasts a reload, and a tab that hasn't heard of it is only brought up to date" {
  tab = open_game(:guilty, [])
  give_name(tab, "fox", "Pickle")
  tab.reload()
  expect offered(tab) == ["Pickle", "Bear", "Owl"]
  saved = stored_text(tab)
  expect saved == `{"save":{"trouble":"guilty","moves":[{"name":["fox","Pickle"]}]}}`

  behind = open_game(:guilty, [])
  store_game(behind, :guilty, [:name(:fox, "Pickle")], is_heard: false)
  expect offered(behind) == ["Fox", "Bear", "Owl"]
  give_name(behind, "owl", each("Hoot", "Pickle", "R2D2"))
  expect offered(behind) == ["Pickle", "Bear", "Owl"] and stored_text(behind) == saved
}

test "the naming dialog closes if another tab tells the first line" {
  tab = open_game(:guilty, [])
  press(tab, "Give a name")
  expect tab.count(css(".naming")) == 1
  store_game(tab, :guilty, [:tell(:fox)])
  wait(400ms)
  expect tab.count(css(".naming")) == 0 and not tab.is_visible("Give a name")
}
