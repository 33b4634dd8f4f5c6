import test_tabs { BrowserTab, css }

import ../browsing { fortnight, on_the_wall, open_game, press }
import ../details { Detail }

with test_tabs

// This is just what a child who's being picked on needs to hear.
const standing_up: List<(Int, Detail)> = [
  (2, :showing_off), (3, :hold_hands), (5, :light_on), (7, :say_stop), (10, :tell_all),
  (11, :no_fault),
]

fn hear_her_story(tab: BrowserTab) {
  press(tab, "Sit in the listening place")
  for _ in 0..5 { press(tab, "And then?") }
}

test "she tells it a part at a time, and the page says where each came from" {
  tab = open_game(:picked_on, fortnight(:picked_on, standing_up))
  expect tab.texts(css("h2")) == ["Sunday night 14 of 14"] and on_the_wall(tab, "fresh").is_empty()
  hear_her_story(tab)
  expect on_the_wall(tab, "fresh")
    == ["fox", "jellies", "dragon", "no_fault", "say_stop", "tell_all"]
  expect tab.texts(css(".nell"))[5]
    == "Nell: So I stood up, like this, and I said STOP. I don't LIKE it."
  expect tab.texts(css(".source")) == [
    "You first told this on the first Monday",
    "Her own idea, from the first Wednesday",
    "You first told this on the first Monday",
    "You first told this on the second Thursday",
    "You first told this on the first Sunday",
    "You first told this on the second Wednesday",
  ]
  press(tab, "Say nothing, and wait")
  expect tab.texts(css(".taken-from"))
    == ["It's not her fault", "She says stop", "She tells a grown-up"]
  expect tab.texts(css(".nell"))[0].contains("Callum takes my things")
  expect tab.texts(css(".nell"))[2].contains("I'm allowed to say stop")
}

test "the same rescue teaches the wrong lesson to a child with a different trouble" {
  tab = open_game(:left_out, fortnight(:left_out, [
    (2, :pillow), (3, :hold_hands), (10, :say_stop),
  ]))
  hear_her_story(tab)
  press(tab, "Say nothing, and wait")
  expect tab.texts(css(".nell"))[0].contains("It isn't about anybody")
  expect tab.texts(css(".nell"))[2] == "Nell: I'm going to tell Marnie to STOP playing with Priya."
}
