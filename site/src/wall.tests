import test_tabs { css }

import ./helpers/browsing { choose, on_the_wall, open_game, press }
import ./helpers/moves { nights }

with test_tabs

test "the wall starts bare, and gets each detail as it's told" {
  tab = open_game(:guilty, [])
  expect on_the_wall(tab, "fresh").is_empty() and on_the_wall(tab, "faint").is_empty()
  choose(tab, ["Owl", "Over the rooftops"])
  expect on_the_wall(tab, "fresh") == ["owl", "rooftops"]
  expect tab.attribute(css(".mural"), "aria-label")
    == "A flying bed, drawn in chalk. Owl. Over the rooftops."
}

test "a refused drawing gives way to hers, and last night's shows faintly" {
  tab = open_game(:left_out, nights(3))
  choose(tab, ["Bear"])
  expect on_the_wall(tab, "refused") == ["bear"] and on_the_wall(tab, "fresh").is_empty()
  expect on_the_wall(tab, "faint") == ["sea", "dragon", "wicked", "dream"]
  press(tab, "Rub it out, and tell it her way")
  expect on_the_wall(tab, "refused").is_empty() and on_the_wall(tab, "fresh") == ["fox"]
}

test "the danger's face follows the reason that you give" {
  tab = open_game(:left_out, nights(2))
  choose(tab, ["Fox", "Over the sea", "The Dragon"])
  expect tab.attribute(css("[data-look]"), "data-look") == "fierce"
  choose(tab, ["It likes to feel big"])
  expect tab.attribute(css("[data-look]"), "data-look") == "smug"
}

test "the whole story is drawn, and the danger shrinks when she's braver" {
  tab = open_game(:left_out, nights(2))
  choose(tab, ["Fox", "Over the sea", "The Dragon", "It's just wicked"])
  dragon = css("[data-detail=dragon]")
  expect tab.attribute(dragon, "transform") == "translate(610 236) scale(1.00)"
  choose(tab, ["She peeks out", "It was all a dream"])
  expect tab.attribute(dragon, "transform") == "translate(610 236) scale(0.86)"
  expect on_the_wall(tab, "fresh") == ["fox", "sea", "dragon", "wicked", "peek", "dream"]
}

test "a named animal is drawn as before, and a screen reader is told its name and what it is" {
  tab = open_game(:guilty, [:name(:fox, "Pickle"), :name(:owl, "Hoot")])
  choose(tab, ["Pickle", "Over the sea", "The Dragon", "It wants Pickle"])
  expect on_the_wall(tab, "fresh") == ["fox", "sea", "dragon", "greedy"]
  expect tab.attribute(css(".mural"), "aria-label")
    == "A flying bed, drawn in chalk. Pickle the fox. Over the sea. The Dragon. It wants Pickle."
}
