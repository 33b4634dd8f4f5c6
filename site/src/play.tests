import test_tabs { BrowserTab, css, open_tab, wait }

import ./helpers/bookmark { store_game, store_text, stored_save, stored_text }
import ./helpers/browsing { open_at, open_game, press }
import ./helpers/moves { fortnight, nights }

with test_tabs

type WayToBegin = welcome | morning | notebook

// Goes as far as the press that would begin a new game, and returns that button's label.
fn about_to_begin(way: WayToBegin) -> (BrowserTab, Text) {
  match way {
    :welcome => (open_tab("/"), "Go upstairs")
    :morning => {
      tab = open_at(:morning, fortnight(:guilty, []))
      tab.click("Begin again, with a different trouble")
      (tab, "Forget these nights")
    }
    :notebook => {
      tab = open_game(:guilty, nights(2))
      for label in ["Notebook", "How it works", "Start over"] { tab.click(label) }
      (tab, "Forget these nights")
    }
  }
}

test "every way of beginning replaces the game that the player meant to forget" {
  way = each(WayToBegin.all)
  (tab, button) = about_to_begin(way)
  press(tab, button)
  expect stored_save(tab)?.moves == some([])
  expect way == :welcome or stored_save(tab)?.trouble == :left_out
}

test "no way of beginning forgets what another tab played after the player was asked" {
  way = each(WayToBegin.all)
  theirs = each(
    Save { trouble: :guilty, moves: nights(2) + [:tell(:fox)] },
    Save { trouble: :picked_on, moves: nights(2) },
  )
  is_heard = each(true, false)
  (tab, button) = about_to_begin(way)
  store_game(tab, theirs.trouble, theirs.moves, is_heard: is_heard)
  wait(1s)

  // A tab that hears of it draws their game, and only an open question keeps its button.
  if way != :welcome or not is_heard { press(tab, button) }
  expect stored_save(tab) == theirs and not tab.is_visible(button)
  expect tab.is_visible("night 3 of 14")
}

// Opens a finished game, and goes as far as the button that offers to forget it.
fn about_to_ask(way: WayToBegin, width: Int, height: Int) -> (BrowserTab, Text) {
  tab = open_at(:morning, fortnight(:guilty, []))
  tab.resize(width, height)
  if way == :morning { return (tab, "Begin again, with a different trouble") }
  for label in ["Notebook", "How it works"] { press(tab, label) }
  (tab, "Start over")
}

// The smallest of these are phones with large text, which has the same effect as fewer pixels.
const windows: List<(Int, Int)> = [
  (195, 422), (240, 427), (160, 284), (427, 240), (320, 180), (360, 640), (640, 360), (1280, 800),
  (1024, 1366), (1080, 1500), (1080, 1920),
]

test "in any window, the question is clear of the button that asks it, so no one spot does both" {
  set_time_limit(3m)
  (width, height) = each(windows)
  (tab, button) = about_to_ask(each(WayToBegin.morning, WayToBegin.notebook), width, height)
  tab.hover(button)

  // The further down the page is scrolled, the higher the button is.
  tab.scroll_by(button, 0.0, 9999.0)
  wait(1s)
  pressed = tab.bounding_box(button)
  press(tab, button)
  expect not tab.bounding_box(css("dialog.confirm")).overlaps(pressed)
}

test "pressing Enter again and again, or holding it, forgets nothing" {
  (tab, button) = about_to_ask(each(WayToBegin.morning, WayToBegin.notebook), 360, 640)
  before = stored_text(tab)
  is_held = each(false, true)
  tab.focus(button)
  if is_held { tab.key_down("enter") }
  for _ in 0..6 {
    wait(600ms)
    if is_held { tab.key_repeat("enter") } else { tab.press("enter") }
  }

  expect stored_text(tab) == before
}

test "backing out of the question changes nothing" {
  (tab, button) = about_to_ask(each(WayToBegin.morning, WayToBegin.notebook), 360, 640)
  before = (tab.screen(), stored_text(tab))
  for is_by_key in [true, false] {
    press(tab, button)
    expect tab.is_visible("Forget these nights")
    if is_by_key { tab.press("escape") } else { tab.click("Cancel") }
    wait(400ms)
    expect (tab.screen(), stored_text(tab)) == before
  }
}

test "a yes at the school gate only catches up with a game that another tab has since begun" {
  (first, button) = about_to_ask(:morning, 360, 640)
  second = open_tab("/")
  for tab in [first, second] { press(tab, button) }
  press(second, "Forget these nights")
  press(second, "Owl")
  press(first, "Forget these nights")
  expect stored_save(first) == Save { trouble: :left_out, moves: [:tell(:owl)] }
  expect first.count(css(".line")) == 1 and first.screen() == second.screen()
}

const lost_notice = "Your saved game couldn't be read, so this will be a new one."

test "the welcome says that a save couldn't be read, on every visit until a game is begun" {
  tab = open_game(:guilty, nights(3))
  whole = stored_text(tab) else panic("nothing is saved")
  half = whole.first_bytes(whole.size / 2)
  store_text(tab, half)
  for _ in 0..2 {
    tab.reload()
    expect tab.is_visible(lost_notice) and stored_text(tab) == half
  }

  press(tab, "Go upstairs")
  for _ in 0..2 {
    expect tab.is_visible("night 1 of 14") and not tab.is_visible(lost_notice)
    tab.reload()
  }
}

test "wherever a save is cut off or garbled, the welcome says so and leaves its text alone" {
  set_time_limit(3m)
  tab = open_game(:guilty, [:tell(:fox)])
  whole = stored_text(tab) else panic("nothing is saved")
  var unmentioned = List<Text>()
  for at in 0..whole.size {
    for damaged in [Text(whole[..at]), "{whole[..at]}#{whole[at + 1..]}"] {
      store_text(tab, damaged)
      tab.reload()
      if not tab.is_visible(lost_notice) { unmentioned.push(damaged) }
      expect stored_text(tab) == damaged
    }
  }

  expect unmentioned == []
}

test "someone who has no save is never told that it couldn't be read" {
  tab = open_tab("/")
  expect not tab.is_visible(lost_notice)
  press(tab, "Go upstairs")

  // A click after the storage was cleared stores a bookmark with no game in it.
  store_text(tab, none, is_heard: false)
  press(tab, "Fox")
  for _ in 0..2 {
    expect tab.is_visible("Go upstairs") and not tab.is_visible(lost_notice)
    tab.reload()
  }
}

test "a save with a name too many still opens" {
  tab = open_game(:guilty, nights(3))
  whole = stored_text(tab) else panic("nothing is saved")
  store_text(tab, whole.replace(`"moves"`, `"note":1,"moves"`))
  tab.reload()
  expect tab.is_visible("night 4 of 14")
}
