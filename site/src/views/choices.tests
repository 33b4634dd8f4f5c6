import test_tabs { css }

import ../helpers/browsing { choose, is_in_view, open_at, open_game }
import ../helpers/moves { fortnight, nights }

with test_tabs

test "a small phone shows the hard day by the choices, and her clinging only for that part" {
  tab = open_game(:guilty, nights(3))
  tab.resize(360, 640)
  choose(tab, ["Fox", "Over the sea", "The Dragon", "It's just wicked"])
  expect tab.texts(css(".outlook span")) == ["A hard day", "She's clinging to this part"]
  expect is_in_view(tab, ".outlook")
  choose(tab, ["She hides"])
  expect tab.texts(css(".outlook span")) == ["A hard day"] and is_in_view(tab, ".outlook")
}

test "the choices say that she's curious only for the part that she wonders about" {
  tab = open_game(:guilty, nights(2))
  expect tab.texts(css(".outlook span")) == ["A good day"]
  choose(tab, ["Fox"])
  expect tab.texts(css(".outlook span")) == ["A good day", "She's curious about this part"]
}

// A test can't set the size of text. But the page is measured in rems, so 150% on 360 by 640 is
// laid out as the first of these is, and 200% on 390 by 844 as the second.
test "with large text, nine choices fit the width and leave four lines for the story" {
  (width, height) = each((240, 427), (195, 422))
  tab = open_at(:choosing(8, :reason), fortnight(:guilty, [(2, :searching)]))
  tab.resize(width, height)
  expect tab.count(css(".choice")) == 9 and not tab.overflows_horizontally(css("html"))
  notebook = tab.bounding_box("Notebook")
  expect notebook.x + notebook.width <= F64(width)

  // A line of the story is 1.42rem high, and there's 0.75rem above and below them.
  expect tab.bounding_box(css(".words")).height >= (4.0 * 1.42 + 1.5) * 16.0
  expect tab.bounding_box(css(".label", text: "It's lost something")).height < 2.5 * 16.0
  choose(tab, ["It's sad, not angry"])
  expect tab.has_text(css(".words"), "it was only sad")
}
