// A game is forgotten only when the player says yes to a question about that very game.
import test_tabs { BrowserTab, css, open_tab, wait }

import ./game { Save }
import ./helpers/bookmark { store_game, stored_save, stored_text }
import ./helpers/browsing { choose, on_the_wall, open_at, open_game, press }
import ./helpers/moves { fortnight, nights }

with test_tabs

type WayToBegin = welcome | morning | notebook

// Goes as far as the press that would begin a new game, and returns that button's label.
fn about_to_begin(way: WayToBegin) -> (BrowserTab, Text) {
  match way {
    :welcome => (open_tab("/"), "Go upstairs")
    :morning => {
      tab = open_at(:morning, fortnight(:guilty, []))
      tab.click("Begin again, with a different trouble")
      (tab, "Forget these nights")
    }
    :notebook => {
      tab = open_game(:guilty, nights(2))
      for label in ["Notebook", "How it works", "Start over"] { tab.click(label) }
      (tab, "Forget these nights")
    }
  }
}

test "every way of beginning replaces the game that the player meant to forget" {
  way = each(WayToBegin.all)
  (tab, button) = about_to_begin(way)
  press(tab, button)
  expect stored_save(tab)?.moves == some([])
  expect way == :welcome or stored_save(tab)?.trouble == :left_out
}

test "beginning again clears the wall and brings the next trouble" {
  tab = open_at(:morning, fortnight(:left_out, []))
  expect tab.texts(css(".outcome")) == ["Somewhere safe to land"]
  press(tab, "Begin again, with a different trouble")
  press(tab, "Forget these nights")
  expect tab.texts(css("h2")) == ["Monday night 1 of 14"] and on_the_wall(tab, "fresh").is_empty()
  expect tab.has_text(css(".today"), "yellow hat")
}

test "starting over asks first" {
  tab = open_game(:guilty, nights(2))
  tab.click("Notebook")
  tab.click("How it works")
  tab.click("Start over")
  tab.click("Cancel")
  expect tab.texts(css(".bedside > header > div > h2")) == ["Wednesday night 3 of 14"]
  tab.click("Start over")
  tab.click("Forget these nights")
  expect tab.texts(css("h2")) == ["Monday night 1 of 14"]
    and tab.has_text(css(".today"), "told her shoes")
}

test "after being picked on, the next trouble is the snow globe" {
  tab = open_game(:picked_on, nights(2))
  for label in ["Notebook", "How it works", "Start over", "Forget these nights"] {
    press(tab, label)
  }

  expect stored_save(tab) == Save { trouble: :guilty } and tab.has_text(css(".today"), "glitter")
}

test "no way of beginning forgets what another tab played after the player was asked" {
  way = each(WayToBegin.all)
  theirs = each(
    Save { trouble: :guilty, moves: nights(2) + [:tell(:fox)] },
    Save { trouble: :picked_on, moves: nights(2) },
  )
  is_heard = each(true, false)
  (tab, button) = about_to_begin(way)
  store_game(tab, theirs.trouble, theirs.moves, is_heard: is_heard)
  wait(1s)

  // A tab that hears of it draws their game, and only an open question keeps its button.
  if way != :welcome or not is_heard { press(tab, button) }
  expect stored_save(tab) == theirs and not tab.is_visible(button)
  expect tab.is_visible("night 3 of 14")
}

// Opens a finished game, and goes as far as the button that offers to forget it.
fn about_to_ask(way: WayToBegin, width: Int, height: Int) -> (BrowserTab, Text) {
  tab = open_at(:morning, fortnight(:guilty, []))
  tab.resize(width, height)
  if way == :morning { return (tab, "Begin again, with a different trouble") }
  for label in ["Notebook", "How it works"] { press(tab, label) }
  (tab, "Start over")
}

// The smallest of these are phones with large text, which has the same effect as fewer pixels.
const windows: List<(Int, Int)> = [
  (195, 422), (240, 427), (160, 284), (427, 240), (320, 180), (360, 640), (640, 360), (1280, 800),
  (1024, 1366), (1080, 1500), (1080, 1920),
]

test "in any window, the question is clear of the button that asks it, so no one spot does both" {
  set_time_limit(3m)
  (width, height) = each(windows)
  (tab, button) = about_to_ask(each(WayToBegin.morning, WayToBegin.notebook), width, height)
  tab.hover(button)

  // The further down the page is scrolled, the higher the button is.
  tab.scroll_by(button, 0.0, 9999.0)
  wait(1s)
  pressed = tab.bounding_box(button)
  press(tab, button)
  expect not tab.bounding_box(css("dialog.confirm")).overlaps(pressed)
}

test "a double click on the last night doesn't wipe the ending unread" {
  tab = open_at(:what_she_took, fortnight(:left_out, []))
  tab.click("Tuck her in")
  tab.click("Begin again, with a different trouble")
  expect tab.count(css(".outcome")) == 1 and tab.count(css("dialog")) == 0
}

test "tapping on where you tucked her in leaves the game at the school gate" {
  tab = open_at(:what_she_took, fortnight(:guilty, []))
  tab.resize(360, 640)
  tab.hover("Tuck her in")
  for _ in 0..6 {
    tab.pointer_down()
    tab.pointer_up()
    wait(600ms)
  }

  for _ in 0..2 {
    expect tab.texts(css(".bedside > header > div > h2")) == ["Monday at the school gate"]
    tab.reload()
  }
}

test "pressing Enter again and again, or holding it, forgets nothing" {
  (tab, button) = about_to_ask(each(WayToBegin.morning, WayToBegin.notebook), 360, 640)
  before = stored_text(tab)
  is_held = each(false, true)
  tab.focus(button)
  if is_held { tab.key_down("enter") }
  for _ in 0..6 {
    wait(600ms)
    if is_held { tab.key_repeat("enter") } else { tab.press("enter") }
  }

  expect stored_text(tab) == before
}

test "backing out of the question changes nothing" {
  (tab, button) = about_to_ask(each(WayToBegin.morning, WayToBegin.notebook), 360, 640)
  before = (tab.screen(), stored_text(tab))
  for is_by_key in [true, false] {
    press(tab, button)
    expect tab.is_visible("Forget these nights")
    if is_by_key { tab.press("escape") } else { tab.click("Cancel") }
    wait(400ms)
    expect (tab.screen(), stored_text(tab)) == before
  }
}

test "a yes at the school gate only catches up with a game that another tab has since begun" {
  (first, button) = about_to_ask(:morning, 360, 640)
  second = open_tab("/")
  for tab in [first, second] { press(tab, button) }
  press(second, "Forget these nights")
  press(second, "Owl")
  press(first, "Forget these nights")
  expect stored_save(first) == Save { trouble: :left_out, moves: [:tell(:owl)] }
  expect first.count(css(".line")) == 1 and first.screen() == second.screen()
}

test "a question about starting over that's left open can't erase a game begun in another tab" {
  first = open_game(:guilty, nights(2))
  second = open_tab("/")
  for tab in [first, second] {
    tab.click("Notebook")
    tab.click("How it works")
    tab.click("Start over")
  }

  press(second, "Forget these nights")
  choose(second, ["Owl", "Over the sea"])
  press(first, "Forget these nights")
  expect second.count(css(".line")) == 2 and first.texts(css(".line")) == second.texts(css(".line"))
}
