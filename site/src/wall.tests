import test_tabs { css }

import ./browsing { choose, nights, on_the_wall, open_game, press }

with test_tabs

test "the wall starts bare, and gets each detail as it's told" {
  tab = open_game(:guilty, [])
  expect on_the_wall(tab, "fresh").is_empty() and on_the_wall(tab, "faint").is_empty()
  choose(tab, ["Owl", "Over the rooftops"])
  expect on_the_wall(tab, "fresh") == ["owl", "rooftops"]
  expect tab.attribute(css(".mural"), "aria-label")
    == "A flying bed, drawn in chalk. Owl. Over the rooftops."
}

test "a refused drawing gives way to hers, and last night's shows faintly" {
  tab = open_game(:left_out, nights(3))
  choose(tab, ["Bear"])
  expect on_the_wall(tab, "refused") == ["bear"] and on_the_wall(tab, "fresh").is_empty()
  expect on_the_wall(tab, "faint") == ["sea", "dragon", "wicked"]
  press(tab, "Rub it out, and tell it her way")
  expect on_the_wall(tab, "refused").is_empty() and on_the_wall(tab, "fresh") == ["fox"]
}

test "the danger's face follows the reason that you give" {
  tab = open_game(:left_out, nights(2))
  choose(tab, ["Fox", "Over the sea", "The Dragon"])
  expect tab.attribute(css("[data-look]"), "data-look") == "fierce"
  choose(tab, ["It likes to feel big"])
  expect tab.attribute(css("[data-look]"), "data-look") == "smug"
}
