// What the player is told while the browser won't keep their game.
import test_tabs { css }

import ./browsing { is_in_view, next_night, nights, open_game, press }

with test_tabs

const notice = "This game isn't being saved on this device."

test "full storage is said in sight, clear of the button, until the game is saved" {
  tab = open_game(:guilty, nights(2))
  tab.resize(360, 640)
  tab.set_storage_full(true)
  press(tab, "Tell it all like last time")
  expect tab.is_visible(notice) and is_in_view(tab, ".unsaved") and is_in_view(tab, ".primary")
  expect not tab.bounding_box(css(".unsaved")).overlaps(tab.bounding_box(css(".primary")))
  press(tab, "Turn out the light")
  for _ in 4..=5 { next_night(tab) }
  expect tab.is_visible("night 5 of 14") and tab.is_visible(notice)

  tab.set_storage_full(false)
  press(tab, "Good night, Nell")
  expect not tab.is_visible(notice)
  tab.reload()
  expect tab.is_visible("night 6 of 14") and not tab.is_visible(notice)
}
