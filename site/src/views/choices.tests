import test_tabs { css }

import ../browsing { choose, is_in_view, nights, open_game }

with test_tabs

test "a small phone shows the hard day by the choices, and her clinging only for that part" {
  tab = open_game(:guilty, nights(3))
  tab.resize(360, 640)
  choose(tab, ["Fox", "Over the sea", "The Dragon", "It's just wicked"])
  expect tab.texts(css(".outlook span")) == ["A hard day", "She's clinging to this part"]
  expect is_in_view(tab, ".outlook")
  choose(tab, ["She hides"])
  expect tab.texts(css(".outlook span")) == ["A hard day"] and is_in_view(tab, ".outlook")
}

test "the choices say that she's curious only for the part that she wonders about" {
  tab = open_game(:guilty, nights(2))
  expect tab.texts(css(".outlook span")) == ["A good day"]
  choose(tab, ["Fox"])
  expect tab.texts(css(".outlook span")) == ["A good day", "She's curious about this part"]
}
