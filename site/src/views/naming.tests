import test_tabs { BrowserTab, css, wait }

import ../browsing { give_name, nights, offered, open_game, press, store_game }

with test_tabs

fn try_name(tab: BrowserTab, typed: Str) -> Text {
  tab.type(css(".naming input"), typed)
  press(tab, "Use this name")
  tab.texts(css("#complaint")).join("")
}

test "a name that breaks a rule is refused with the reason, and nothing changes" {
  tab = open_game(:guilty, [])
  before = (tab.screen(), tab.stored(:local, "bookmark"))
  press(tab, "Give a name")
  expect ["Bartholomew J", "R2D2", "[danger]", "-Pip", "bear", "mr bell", "NELL", " "].map(
    typed => try_name(tab, typed)
  )
    == [
      "A name can have at most 12 characters.",
      "A name can only have letters, spaces, hyphens and apostrophes.",
      "A name has to begin with a letter.",
      "A name has to begin with a letter.",
      "Bear is one of the other animals.",
      "Mr Bell is somebody at school.",
      "Nell is in the story already.",
      "A name needs at least one letter.",
    ]
  press(tab, "Never mind")
  expect (tab.screen(), tab.stored(:local, "bookmark")) == before
}

test "a name can be changed, and another animal can't have it" {
  tab = open_game(:guilty, [])
  for typed in ["Mary-Lou O'B", "O’Malley", "Pickle"] {
    give_name(tab, "fox", typed)
    expect offered(tab) == [typed, "Bear", "Owl"]
  }

  press(tab, "Give a name")
  expect tab.is_visible("Clear the name")
  tab.click(css(".naming small", text: "the owl"))
  expect not tab.is_visible("Clear the name")
  expect try_name(tab, "pickle") == "The fox has that name already."
  expect try_name(tab, "Hoot") == "" and offered(tab) == ["Pickle", "Bear", "Hoot"]
}

test "backing out changes nothing, and forgets what was typed" {
  tab = open_game(:guilty, [])
  before = (tab.screen(), tab.stored(:local, "bookmark"))
  for is_by_key in [true, false] {
    press(tab, "Give a name")
    expect tab.value(css(".naming input")) == ""
    tab.type(css(".naming input"), "Pickle")
    if is_by_key { tab.press("escape") } else { tab.click("Never mind") }
    wait(400ms)
    expect (tab.screen(), tab.stored(:local, "bookmark")) == before
  }
}

test "the keyboard goes to the field for last night's animal, and then back to the choices" {
  tab = open_game(:left_out, nights(2) + [:tell(:owl), :tell_the_rest, :go_on, :go_on])
  press(tab, "Give a name")
  expect tab.is_focused("A name for the owl")
  tab.type("A name for the owl", "Hoot")
  tab.press("enter")
  expect offered(tab) == ["Fox", "Bear", "Hoot"] and tab.is_focused(css("[data-kind=usual]"))
}

test "a double click in the dialog doesn't tell the line that's under it" {
  tab = open_game(:guilty, [])
  press(tab, "Give a name")
  tab.type(css(".naming input"), "Pickle")
  tab.click(each("Use this name", "Never mind"))
  tab.click("Bear")
  expect tab.count(css(".line")) == 0
}

test "a name outlasts a reload, and a tab that hasn't heard of it is only brought up to date" {
  tab = open_game(:guilty, [])
  give_name(tab, "fox", "Pickle")
  tab.reload()
  expect offered(tab) == ["Pickle", "Bear", "Owl"]
  saved = tab.stored(:local, "bookmark")
  expect saved == `{"save":{"trouble":"guilty","moves":[{"name":["fox","Pickle"]}]}}`

  behind = open_game(:guilty, [])
  store_game(behind, :guilty, [:name(:fox, "Pickle")], is_heard: false)
  expect offered(behind) == ["Fox", "Bear", "Owl"]
  give_name(behind, "owl", each("Hoot", "Pickle", "R2D2"))
  expect offered(behind) == ["Pickle", "Bear", "Owl"] and behind.stored(:local, "bookmark") == saved
}

test "the dialog closes if another tab tells the first line" {
  tab = open_game(:guilty, [])
  press(tab, "Give a name")
  expect tab.count(css(".naming")) == 1
  store_game(tab, :guilty, [:tell(:fox)])
  wait(400ms)
  expect tab.count(css(".naming")) == 0 and not tab.is_visible("Give a name")
}
