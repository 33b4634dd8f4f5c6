import test_tabs { BrowserTab, css }

import ../details { Part }
import ../helpers/browsing { choose, how_she_looks, last_said, open_at, open_game, press }
import ../helpers/moves { fortnight, nights }

with test_tabs

// Tells that night's story like last time as far as this part, and then tries a change.
fn try_change(night: Int, part: Part, label: Str) -> BrowserTab {
  tab = open_at(:choosing(night, part), fortnight(:guilty, []))
  choose(tab, [label])
  tab
}

test "she says why she objects, and when you said the line that she wants" {
  (night, part, label, protest) = each(
    (2, Part.companion, "Bear", "No! Not that bit. You can't touch that bit. Last night you said,"),
    (5, Part.rescue, "She waves", "That's a whole different story! On Monday you said,"),
    (
      8,
      Part.reason,
      "It's lost something",
      "I know it was my idea. Not tonight. On the first Monday you said,",
    ),
  )
  expect last_said(try_change(night, part, label)).starts_with(protest)
}

test "she's crosser at a second change, and then turns to the wall" {
  tab = try_change(5, :companion, "Bear")
  expect last_said(tab).starts_with("That's not how it goes.")
  press(tab, "Rub it out, and tell it her way")
  choose(tab, ["Over the forest"])
  expect last_said(tab).starts_with("You keep changing things!")
  press(tab, "Rub it out, and tell it her way")
  for label in ["Tell the rest like last time", "Turn out the light"] { press(tab, label) }
  expect how_she_looks(tab) == "Nell has turned to the wall."
}

test "she glows to hear her own idea" {
  tab = try_change(5, :place, "The Umbrella Fields")
  expect tab.is_visible("She glows with authorship.")
  expect last_said(tab) == "That's where they all go. That's why we haven't got one."
  expect how_she_looks(tab) == "Nell is smiling."
}

test "she's struck by a change that touches her trouble" {
  tab = try_change(5, :reason, "It's lost something")
  expect tab.is_visible("She stops fidgeting.")
  expect last_said(tab) == "It's noticed, then. That it's gone."
  expect how_she_looks(tab) == "Nell is wide-eyed."
}

fn tip_on(night: Int) -> Text {
  open_game(:guilty, nights(night - 1)).texts(css(".tip")).join("")
}

test "each tip comes on the night when it starts to matter" {
  expect tip_on(3).starts_with("A good day leaves more room for change")
  expect tip_on(4) == "After a hard day, she may just need it the same."
  expect tip_on(5) == ""
  expect tip_on(7).starts_with("You're starting to see what the story could say.")
  expect tip_on(12).starts_with("She'll be telling it herself soon")
}
