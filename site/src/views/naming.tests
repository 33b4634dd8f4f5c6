import test_tabs { BrowserTab, css, wait }

import ../helpers/bookmark { stored_text }
import ../helpers/browsing { choose, give_name, is_in_view, offered, open_game, press }
import ../helpers/moves { nights }

with test_tabs

fn try_name(tab: BrowserTab, typed: Str) -> Text {
  tab.type(css(".naming input"), typed)
  press(tab, "Use this name")
  tab.texts(css("#complaint")).join("")
}

test "a name that breaks a rule is refused with the reason, and nothing changes" {
  tab = open_game(:guilty, [])
  before = (tab.screen(), stored_text(tab))
  press(tab, "Give a name")
  expect ["Bartholomew J", "R2D2", "[danger]", "-Pip", "bear", "mr bell", "NELL", " "].map(
    typed => try_name(tab, typed)
  )
    == [
      "A name can have at most 12 characters.",
      "A name can only have letters, spaces, hyphens and apostrophes.",
      "A name has to begin with a letter.",
      "A name has to begin with a letter.",
      "Bear is one of the other animals.",
      "Mr Bell is somebody at school.",
      "Nell is in the story already.",
      "A name needs at least one letter.",
    ]
  press(tab, "Never mind")
  expect (tab.screen(), stored_text(tab)) == before
}

test "a name can be changed, and another animal can't have it" {
  tab = open_game(:guilty, [])
  for typed in ["Mary-Lou O'B", "O’Malley", "Pickle"] {
    give_name(tab, "fox", typed)
    expect offered(tab) == [typed, "Bear", "Owl"]
  }

  press(tab, "Give a name")
  expect tab.is_visible("Clear the name")
  tab.click(css(".naming small", text: "the owl"))
  expect not tab.is_visible("Clear the name")
  expect try_name(tab, "pickle") == "The fox has that name already."
  expect try_name(tab, "Hoot") == "" and offered(tab) == ["Pickle", "Bear", "Hoot"]
}

test "Turkish case and a look-alike get past the rules, and a no-break space doesn't" {
  tab = open_game(:guilty, [])
  for (animal, typed) in [("fox", "Işık"), ("bear", "IŞIK"), ("owl", "Mr-Bell")] {
    give_name(tab, animal, typed)
  }

  expect offered(tab) == ["Işık", "IŞIK", "Mr-Bell"]
  press(tab, "Give a name")
  expect try_name(tab, "Big\u{a0}Ted")
    == "A name can only have letters, spaces, hyphens and apostrophes."
}

test "backing out changes nothing, and forgets what was typed" {
  tab = open_game(:guilty, [])
  before = (tab.screen(), stored_text(tab))
  for is_by_key in [true, false] {
    press(tab, "Give a name")
    expect tab.value(css(".naming input")) == ""
    tab.type(css(".naming input"), "Pickle")
    if is_by_key { tab.press("escape") } else { tab.click("Never mind") }
    wait(400ms)
    expect (tab.screen(), stored_text(tab)) == before
  }
}

test "the keyboard goes to the field for last night's animal, and then back to the choices" {
  tab = open_game(:left_out, nights(2) + [:tell(:owl), :tell_the_rest, :go_on, :go_on])
  press(tab, "Give a name")
  expect tab.is_focused("A name for the owl")
  tab.type("A name for the owl", "Hoot")
  tab.press("enter")
  expect offered(tab) == ["Fox", "Bear", "Hoot"] and tab.is_focused(css("[data-kind=usual]"))
}

test "a double click in the dialog doesn't tell the line that's under it" {
  tab = open_game(:guilty, [])
  press(tab, "Give a name")
  tab.type(css(".naming input"), "Pickle")
  tab.click(each("Use this name", "Never mind"))
  tab.click("Bear")
  expect tab.count(css(".line")) == 0
}

// Each of these is on the screen, holds all of its words, and is clear of the others.
fn expect_room_for(tab: BrowserTab, selectors: [Text]) {
  expect not tab.overflows_horizontally(css("html"))
  for i, selector in selectors {
    expect is_in_view(tab, selector) and not tab.overflows_horizontally(css(selector))
    a = tab.bounding_box(css(selector))
    for b in selectors[..i].map(it => tab.bounding_box(css(it))) {
      expect a.x >= b.x + b.width
        or b.x >= a.x + a.width
        or a.y >= b.y + b.height
        or b.y >= a.y + a.height
    }
  }
}

// The selectors for the children of the one element that this finds.
fn inside(tab: BrowserTab, parent: Str) -> List<Text> {
  List.filled_by(tab.count(css("{parent} > *")), i => "{parent} > :nth-child({i + 1})")
}

fn expect_room_for_choices(tab: BrowserTab, within: Str = "footer") {
  var parts = inside(tab, "{within} .question") + inside(tab, "{within} .choices:not(.pair)")
  expect_room_for(tab, parts + inside(tab, "{within} .pair"))
}

test "the longest names fit a small phone, in the dialog, the choices and the questions" {
  set_time_limit(2m)
  long = each("Wolstenholme", "WWWWWWWWWWWW")
  tab = open_game(:guilty, [])
  tab.resize(360, 640)
  give_name(tab, "fox", long)
  press(tab, "Give a name")
  expect try_name(tab, "R2D2") != ""
  expect_room_for_choices(tab, within: ".naming")
  expect_room_for(tab, ["input", "#complaint", ".naming .secondary", ".naming .primary"])
  press(tab, "Never mind")

  for label in [
    long,
    "Over the sea",
    "The Dragon",
    "It's just wicked",
    "She hides",
    "It was all a dream",
  ] {
    expect_room_for_choices(tab)
    choose(tab, [label])
  }

  for label in ["Turn out the light", "Ask her one thing"] { press(tab, label) }
  for label in ["Who is {long} like?", "Sam"] {
    expect_room_for_choices(tab)
    expect is_in_view(tab, "#whisper", frame: ".words")
    choose(tab, [label])
  }

  press(tab, "Good night, Nell")
  expect tab.count(css("footer .question > *")) == 3
  expect_room_for_choices(tab)
}

test "the spaces inside a name are shown as they were typed" {
  tab = open_game(:guilty, [:name(:fox, "Big Ted"), :name(:bear, "Big   Ted")])
  widths = [1, 2].map(it => tab.bounding_box(css(".choice:nth-child({it}) .label")).width)
  expect widths[1] > widths[0] + 4.0
}
