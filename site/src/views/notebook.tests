import test_tabs { BrowserTab, css }

import ../details { Part, Trouble }
import ../game { Move, Save }
import ../helpers/browsing {
  ask, choose, go_on_to_morning, hear_her_story, is_in_view, next_night, open_at, open_game, press,
}
import ../helpers/moves { fortnight, nights, until_dark }

with test_tabs

test "the clues have what she's said so far, and nothing that she's yet to say" {
  tab = open_game(:guilty, nights(2))
  press(tab, "Tell it all like last time")
  tab.click("Notebook")
  expect tab.texts(css(".notebook h3"))
    == ["Night 3, the first Wednesday", "Night 2, the first Tuesday", "Night 1, the first Monday"]
  expect tab.count(css(".notebook .nell")) == 2
  tab.click("Close")
  press(tab, "Turn out the light")
  tab.click("Notebook")
  expect tab.texts(css(".notebook .nell"))[..2] == [
    "Nell: Fox isn't allowed out at playtime this week. Nor is Sam. It's going round.",
    "Nell: Tomorrow the bed could go where they grow umbrellas. In fields.",
  ]
}

test "the tellings have each night's own words and picture, with its changes marked" {
  tab = open_at(:her_greeting, fortnight(:guilty, [(3, :storm)]))
  tab.click("Notebook")
  tab.click("Tellings")
  expect tab.count(css(".notebook .line")) == 13 * 6
  expect tab.texts(css(".notebook .changed"))
    == ["Then in rolled the Storm, grumbling, with its pockets full of lightning."]
  expect tab.count(css(".notebook [data-detail=dragon]")) == 2
  expect tab.count(css(".notebook [data-detail=storm]")) == 11
  expect tab.has_text(css(".notebook article:last-child"), "The Dragon was wicked")
}

// The title of the latest telling, and then all that's under it.
fn latest_telling(tab: BrowserTab) -> List<Text> {
  for label in ["Notebook", "Tellings"] { tab.click(label) }
  found = tab.texts(css(".notebook article:first-of-type > :is(h3, h4, p)"))
  tab.click("Close")
  found
}

test "her telling is at the top from her first line on, and has what she took once she says it" {
  tab = open_at(:her_greeting, fortnight(:guilty, []))
  expect latest_telling(tab)[0] == "Night 13, the second Saturday"
  hear_her_story(tab, as_far_as: :place)
  expect latest_telling(tab) == [
    "Night 14, the second Sunday",
    "Nell: Once upon a time it was me. And my bed went out the window, and Fox did the steering.",
    "You first told this on the first Monday",
    "Nell: And we went over where they grow the umbrellas. Fields and fields of them.",
    "Her own idea, from the first Wednesday",
  ]
  hear_her_story(tab)
  story = latest_telling(tab)
  expect story.size == 1 + 6 * 2

  go_on_to_morning(tab)
  for _ in 0..2 {
    expect latest_telling(tab)
      == story + [
        "She puts the chalk back in the tin. She says the next part to the wall.",
        "Nell: It's only a story. But I did think some things.",
        "It's lost something",
        "Nell: Mr Bell keeps looking at the place on his desk. He misses it.",
        "She peeks out",
        "Nell: I could look at Mr Bell when he does the register. I've been looking at his shoes.",
        "It was all a dream",
        "Nell: If you pretend it didn't happen, it nearly didn't.",
      ]
    tab.reload()
  }
}

test "at each step of her night, the notebook gains just what's been on the page, but her greeting" {
  set_time_limit(2m)
  with_hoot = [Move.name(:owl, "Hoot")] + fortnight(:picked_on, [(13, :owl)]).moves
  save = each(
    fortnight(:left_out, [(2, :wave)], stopped: [(8, :invite)]),
    Save { trouble: :picked_on, moves: with_hoot },
    fortnight(:guilty, [(2, :peek), (7, :own_up)]),
  )
  tab = open_at(:her_greeting, save)
  opening = tab.texts(css(".words > *"))
  earlier = whole_notebook(tab)
  expect not earlier.has(opening[1])
  var heard: List<Text> = ["Night 14, the second Sunday"]
  for part in Part.all {
    hear_her_story(tab, as_far_as: part)
    shown = tab.texts(css(".words > *"))
    heard += shown[shown.size - 2..]
    expect whole_notebook(tab) == heard + earlier
  }

  press(tab, "Say nothing, and wait")
  heard += tab.texts(css(".words > *"))
  expect whole_notebook(tab) == heard + earlier
  press(tab, "Tuck her in")
  expect whole_notebook(tab) == heard + earlier
}

// Every title and paragraph that could have her words, starting with the tellings.
fn whole_notebook(tab: BrowserTab) -> List<Text> {
  var found = List<Text>()
  tab.click("Notebook")
  for section in ["Tellings", "Clues", "Who's who"] {
    tab.click(section)
    found += tab.texts(css(".notebook article > :is(h3, h4, p)"))
  }

  tab.click("Close")
  found
}

test "on the first night there are no tellings yet" {
  tab = open_game(:guilty, [])
  choose(tab, ["Fox"])
  tab.click("Notebook")
  tab.click("Tellings")
  expect tab.is_visible("Each story will be written down here once the light is out.")
}

test "the clues have each question and answer once, under its night" {
  tab = open_game(:guilty, until_dark(1))
  admission = ask(tab, ["Who is Fox like?", "Sam"])
  next_night(tab)
  wish = ask(tab, ["The rescue"])
  next_night(tab, ["Bear"])
  tab.click("Notebook")
  said = [1, 2, 3].map(
    night => tab.texts(css(".notebook article:nth-last-of-type({night}) p"))[2..].list()
  )
  expect said[0] == ["You: Is Fox a bit like Sam?", "Nell: {admission}"]
  expect said[1] == ["You: How do you think the rescue should go?", "Nell: {wish}"]
  expect said[2] == ["Nell: Tomorrow the bed could go where they grow umbrellas. In fields."]
}

test "who's who has what's known and what's crossed out, for each character" {
  tab = open_game(:guilty, until_dark(1))
  ask(tab, ["Who is Fox like?", "Theo"])
  next_night(tab)
  next_night(tab, ["Bear"])
  ask(tab, ["Who is Bear like?", "Sam"])
  next_night(tab)
  ask(tab, ["Who is the Dragon like?", "Callum"])
  for label in ["Notebook", "Who's who"] { tab.click(label) }
  expect tab.texts(css(".whos-who h3, .whos-who p, .whos-who s")) == [
    "Bear",
    "Known to be Sam, since the first Wednesday.",
    "Theo",
    "The Dragon",
    "You haven't worked out who this is.",
    "Callum",
  ]
  expect tab.count(css("[data-character=danger] li")) == 6
}

test "who's who gives nothing away in a new game, and its tab fits a small phone" {
  tab = open_game(each(Trouble.all), [])
  tab.resize(360, 640)
  for label in ["Notebook", "Who's who"] { press(tab, label) }
  expect tab.texts(css(".whos-who h3")) == ["The companion", "The danger"]
  expect tab.count(css(".whos-who li")) == 12 and tab.count(css(".known, .whos-who s")) == 0
  expect is_in_view(tab, "[role=tab]:last-child")
    and not tab.overflows_horizontally(css("[role=tablist]"))
}
