// Steps that the page tests share.
import json
import test_tabs { BrowserTab, css, open_blank_tab, wait }

import ./details { Detail, Trouble }
import ./examples { opening }
import ./game { Move, Save }

pub fn open_game(trouble: Trouble, moves: List<Move>) -> BrowserTab {
  tab = open_blank_tab()
  tab.store(:local, "bookmark", "\{\"save\":{json.encode(Save { trouble, moves })}}")
  tab.visit("/")
  tab
}

// The moves that tell the opening story, unchanged, on this many nights.
pub fn nights(count: Int) -> List<Move> {
  var moves = opening.map(it => Move.tell(it)) + [:go_on, :go_on]
  for _ in 1..count { moves.extend([:tell_the_rest, :go_on, :go_on]) }
  moves
}

// These wait as a reader would, since the page ignores a click that comes straight after another.
pub fn press(tab: BrowserTab, button: Str) {
  tab.click(button)
  wait(400ms)
}

pub fn choose(tab: BrowserTab, labels: [Str]) {
  for label in labels {
    tab.click(css(".choice .label", text: label))
    wait(400ms)
  }
}

pub fn last_said(tab: BrowserTab) -> Text {
  said = tab.texts(css(".words .nell")).last() else panic("she has said nothing")
  said.strip_prefix("Nell: ") else panic("a screen reader isn't told who's speaking")
}

// The names of the details that are on the bedroom wall with this finish, in the story's order.
pub fn on_the_wall(tab: BrowserTab, finish: Str) -> List<Text> {
  names = Detail.all.map(it => Text(it.name))
  names.filter(name => tab.count(css(".room .{finish}[data-detail={name}] path")) > 0)
}
