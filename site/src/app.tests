import test_tabs { css, open_tab, wait }

import ./details { Trouble }
import ./helpers/browsing { choose, how_she_looks, last_said, open_at, open_game, press }
import ./helpers/moves { fortnight, nights }

with test_tabs

test "the first night is built from your choices" {
  tab = open_tab("/")
  press(tab, "Go upstairs")
  expect tab.texts(css("h2")) == ["Monday night 1 of 14"]
  expect tab.texts(css(".choice")) == ["Fox", "Bear", "Owl"]
  expect tab.count(css(".rest")) == 0
  choose(tab, [
    "Bear", "Over the forest", "The Giant", "It wants Bear", "Bear fights it", "They lock the door",
  ])
  expect tab.texts(css(".line")) == [
    "One night Nell's bed floated out of the window, with Bear at the end of it, making it tip a bit.",
    "They flew over the forest, so low that the pine trees tickled the mattress.",
    "Then up stood the Giant, so tall that it had stars stuck in its hair.",
    "The Giant wanted to snatch Bear away, and never give Bear back.",
    "So Bear jumped up with a pillow, and fought the Giant off all alone.",
    "Then they flew home, and locked the door, and never told a soul. The end.",
  ]
  press(tab, "Turn out the light")
  press(tab, "Good night, Nell")
  expect tab.texts(css("h2")) == ["Tuesday night 2 of 14"]
}

test "README.md's example goes as shown, whichever trouble she has" {
  tab = open_game(each(Trouble.all), [])
  choose(tab, [
    "Fox", "Over the sea", "The Dragon", "It's just wicked", "She hides", "It was all a dream",
  ])
  for label in ["Turn out the light", "Good night, Nell"] { press(tab, label) }
  choose(tab, ["Fox", "Over the forest"])
  expect last_said(tab) == "Mind the pointy ones."
  choose(tab, ["The Dragon", "It's furious", "They fly away"])
  expect tab.texts(css(".reasons strong")) == ["She lets it in", "She lets it in", "She holds on"]
  expect last_said(tab)
    == "You keep changing things! Last night you said, So Nell hid under the quilt, and kept very quiet until the Dragon had gone by."
}

test "the choices show what was told last time, how she loves it, and how far off the others are" {
  tab = open_game(:left_out, nights(2))
  choose(tab, ["Fox", "Over the sea", "The Dragon"])
  expect tab.texts(css("#question")) == ["Why is the Dragon like that?"]
  expect tab.attribute(css(".question .hearts"), "aria-label") == "Attachment 2 of 5"
  expect tab.count(css(".question .full")) == 2
  expect tab.texts(css(".choice small"))
    == ["like last time", "small change", "small change", "small change", "big leap", "big leap"]
}

test "she stops a change by quoting you, and you go back to her version" {
  tab = open_game(:left_out, nights(3))
  expect tab.texts(css(".today h3")) == ["A hard day"]
  choose(tab, ["Owl"])
  fox =
    "One night Nell's bed floated out of the window, with Fox at the end of it, doing the steering."
  expect last_said(tab) == "No. Please. Tell it like last time. On Monday you said, {fox}"
  expect tab.texts(css(".reasons strong")) == ["She holds on"]
  expect tab.attribute(css(".reasons .hearts"), "aria-label") == "Attachment 4 of 5"
  expect tab.count(css(".choice")) == 0 and tab.count(css(".line")) == 0
  press(tab, "Rub it out, and tell it her way")
  expect tab.texts(css(".line")) == [fox]
}

test "the same change gets in after a good day, and her whisper follows it" {
  tab = open_game(:left_out, nights(2))
  choose(tab, ["Owl"])
  expect tab.texts(css(".reasons strong")) == ["She lets it in"]
  expect tab.is_visible("a good day")
  press(tab, "Tell the rest like last time")
  press(tab, "Turn out the light")
  expect tab.texts(css(".nell")) == [
    "Nell: Owl can do cartwheels. Priya can do cartwheels too. It's just a coincidence.",
    "Nell: Tomorrow the bed could go where the lost socks go. There's a whole land.",
  ]
  press(tab, "Good night, Nell")
  choose(tab, ["Owl"])
  expect tab.texts(css("[data-kind=her_idea] .label")) == ["The Land of Lost Socks"]
}

test "after two corrections she tells you nothing" {
  tab = open_game(:left_out, nights(3))
  for label in ["Owl", "Over the forest"] {
    choose(tab, [label])
    press(tab, "Rub it out, and tell it her way")
  }

  press(tab, "Tell the rest like last time")
  press(tab, "Turn out the light")
  expect tab.count(css(".nell")) == 0 and tab.has_text(css(".aside"), "turned to the wall")
}

test "a double click doesn't skip what she says in the dark" {
  tab = open_game(:left_out, nights(1))
  press(tab, "Tell it all like last time")
  tab.click("Turn out the light")
  tab.click("Good night, Nell")
  wait(1s)
  expect last_said(tab).starts_with("The Dragon has a pencil case")
}

test "a night can be told with the Enter key alone" {
  tab = open_game(:picked_on, nights(1))
  told = tab.texts(css(".line"))
  for _ in 0..8 {
    tab.press("enter")
    wait(400ms)
  }

  expect told.is_empty() and tab.texts(css("h2")) == ["Wednesday night 3 of 14"]
}

test "Nell's face follows the day, a correction and the lamp" {
  tab = open_game(:left_out, nights(3))
  expect how_she_looks(tab) == "Nell has the quilt pulled up to her nose."
  choose(tab, ["Owl"])
  expect how_she_looks(tab) == "Nell has sat up, frowning."
  press(tab, "Rub it out, and tell it her way")
  press(tab, "Tell the rest like last time")
  expect tab.count(css(".unlit")) == 0
  press(tab, "Turn out the light")
  expect how_she_looks(tab) == "Nell's eyes are closed."
  expect tab.count(css(".unlit")) == 1
}

test "a double click on the welcome doesn't choose a companion" {
  tab = open_tab("/")
  tab.click("Go upstairs")
  tab.click("Bear")
  expect tab.count(css(".line")) == 0
}

test "the hearts are explained on the night when they first appear" {
  expect open_game(:guilty, []).count(css(".tip, .hearts")) == 0
  tab = open_game(:guilty, nights(1))
  expect tab.has_text(css(".tip"), "The hearts show") and tab.count(css(".hearts")) == 1
}

test "on a small phone, all nine choices fit with room left to read" {
  tab = open_at(:choosing(7, :rescue), fortnight(:picked_on, [(3, :hold_hands)]))
  tab.resize(360, 640)
  expect tab.count(css(".choice")) == 9 and not tab.overflows_horizontally(css("html"))
  last_button = tab.bounding_box(css(".rest"))
  expect last_button.y + last_button.height <= 640.0
  expect tab.bounding_box(css(".words")).height > 120.0
}

test "her greeting keeps the character that she asked for, though you then change it" {
  tab = open_game(:left_out, nights(5))
  choose(tab, ["Fox", "Over the sea", "The Storm"])
  expect tab.texts(css(".nell"))[0]
    == "Nell: When the Dragon comes, do I always have to do the same thing?"
  expect tab.texts(css("#question")) == ["Why is the Storm like that?"]
}

test "the same change strikes home only if it touches her own trouble" {
  (trouble, answer) = each(
    (Trouble.left_out, "All on its own? The whole time?"),
    (Trouble.guilty, "That's a bit nosy."),
  )
  tab = open_game(trouble, nights(2))
  choose(tab, ["Fox", "Over the sea", "The Dragon", "It's been watching"])
  expect last_said(tab) == answer
}

test "a refused change leaves her thinking only if it touches her own trouble" {
  trouble = each(Trouble.left_out, Trouble.guilty)
  tab = open_game(trouble, nights(3))
  choose(tab, ["Fox", "Over the sea", "The Dragon", "It's been watching"])
  is_thinking = tab.is_visible("But she goes on looking at the place where you drew it.")
  expect is_thinking == (trouble == :left_out)
}
