// What becomes of a save that isn't as the page wrote it.
import test_tabs { open_tab, role }

import ./helpers/bookmark { store_text, stored_text, unread_text }
import ./helpers/browsing { open_game, press }
import ./helpers/moves { nights }

with test_tabs

const lost_notice = "Your saved game couldn't be read, so this will be a new one."

test "the welcome says that a save couldn't be read, on every visit until a game is begun" {
  tab = open_game(:guilty, nights(3))
  whole = stored_text(tab) else panic("nothing is saved")
  damaged = each(Text(whole.first_bytes(whole.size / 2)), Text(`{"save":{"trouble":"homework"}}`))
  store_text(tab, damaged)
  for _ in 0..2 {
    tab.reload()
    expect tab.is_visible(lost_notice) and stored_text(tab) == damaged
  }

  press(tab, "Go upstairs")
  for _ in 0..2 {
    expect tab.is_visible("night 1 of 14") and tab.is_visible("Who flies with her?")
    expect not tab.is_visible(lost_notice)
    tab.reload()
  }
}

test "wherever a save is cut off or garbled, the welcome says so and leaves its text alone" {
  set_time_limit(3m)
  tab = open_game(:guilty, [:tell(:fox)])
  whole = stored_text(tab) else panic("nothing is saved")
  var unmentioned = List<Text>()
  for at in 0..whole.size {
    for damaged in [Text(whole[..at]), "{whole[..at]}#{whole[at + 1..]}"] {
      store_text(tab, damaged)
      tab.reload()
      if not tab.is_visible(lost_notice) { unmentioned.push(damaged) }
      expect stored_text(tab) == damaged
    }
  }

  expect unmentioned == []
}

test "someone who has no save is never told that it couldn't be read" {
  tab = open_tab("/")
  expect not tab.is_visible(lost_notice)
  press(tab, "Go upstairs")

  // A click after the storage was cleared stores a bookmark with no game in it.
  store_text(tab, none, is_heard: false)
  press(tab, "Fox")
  for _ in 0..2 {
    expect tab.is_visible("Go upstairs") and not tab.is_visible(lost_notice)
    tab.reload()
  }
}

test "a save with a field too many still opens" {
  tab = open_game(:guilty, nights(3))
  whole = stored_text(tab) else panic("nothing is saved")
  store_text(tab, whole.replace(`"moves"`, `"note":1,"moves"`))
  tab.reload()
  expect tab.is_visible("night 4 of 14")
}

test "a save that can't be read is put aside, word for word, only when a game is begun" {
  tab = open_tab("/")
  store_text(tab, `{"save":{"trou`)
  tab.reload()
  expect unread_text(tab) is none
  press(tab, "Go upstairs")
  expect unread_text(tab) == `{"save":{"trou`
}

test "a save without its first move opens at the very start, with no notice" {
  tab = open_game(:guilty, nights(3)[1..])
  expect tab.is_visible("night 1 of 14") and tab.is_visible("Who flies with her?")
  expect tab.count(role(:alert)) == 0
}
