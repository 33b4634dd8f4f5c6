import test_tabs { css }

import ../browsing { choose, fortnight, nights, open_game, press }

with test_tabs

test "the clues have what she's said so far, and nothing that she's yet to say" {
  tab = open_game(:guilty, nights(2))
  press(tab, "Tell it all like last time")
  tab.click("Notebook")
  expect tab.texts(css(".notebook h3"))
    == ["Night 3, the first Wednesday", "Night 2, the first Tuesday", "Night 1, the first Monday"]
  expect tab.count(css(".notebook .nell")) == 2
  tab.click("Close")
  press(tab, "Turn out the light")
  tab.click("Notebook")
  expect tab.texts(css(".notebook .nell"))[..2] == [
    "Nell: Fox isn't allowed out at playtime this week. Nor is Sam. It's going round.",
    "Nell: Tomorrow the bed could go where they grow umbrellas. In fields.",
  ]
}

test "the tellings have each night's own words and picture, with its changes marked" {
  tab = open_game(:guilty, fortnight(:guilty, [(3, :storm)]))
  tab.click("Notebook")
  tab.click("Tellings")
  expect tab.count(css(".notebook .line")) == 13 * 6
  expect tab.texts(css(".notebook .changed"))
    == ["Then in rolled the Storm, grumbling, with its pockets full of lightning."]
  expect tab.count(css(".notebook [data-detail=dragon]")) == 2
  expect tab.count(css(".notebook [data-detail=storm]")) == 11
  expect tab.has_text(css(".notebook article:last-child"), "The Dragon was wicked")
}

test "on the first night there are no tellings yet" {
  tab = open_game(:guilty, [])
  choose(tab, ["Fox"])
  tab.click("Notebook")
  tab.click("Tellings")
  expect tab.is_visible("Each story will be written down here once the light is out.")
}

test "starting over asks first" {
  tab = open_game(:guilty, nights(2))
  tab.click("Notebook")
  tab.click("How it works")
  tab.click("Start over")
  tab.click("Cancel")
  expect tab.texts(css(".bedside > header > div > h2")) == ["Wednesday night 3 of 14"]
  tab.click("Start over")
  tab.click("Forget these nights")
  expect tab.texts(css("h2")) == ["Monday night 1 of 14"]
    and tab.has_text(css(".today"), "told her shoes")
}
