// Steps that the page tests share.
import json
import test_tabs { BrowserTab, css, open_blank_tab, wait }

import ./details { Trouble }
import ./examples { opening }
import ./game { Move, Save }

pub fn open_game(trouble: Trouble, moves: List<Move>) -> BrowserTab {
  tab = open_blank_tab()
  tab.store(:local, "bookmark", "\{\"save\":{json.encode(Save { trouble, moves })}}")
  tab.visit("/")
  tab
}

// The moves that tell the opening story, unchanged, on this many nights.
pub fn nights(count: Int) -> List<Move> {
  var moves = opening.map(it => Move.tell(it)) + [:go_on, :go_on]
  for _ in 1..count { moves.extend([:tell_the_rest, :go_on, :go_on]) }
  moves
}

// These wait as a reader would, since the page ignores a click that comes straight after another.
pub fn press(tab: BrowserTab, button: Str) {
  tab.click(button)
  wait(400ms)
}

pub fn choose(tab: BrowserTab, labels: [Str]) {
  for label in labels {
    tab.click(css(".choice .label", text: label))
    wait(400ms)
  }
}

pub fn last_said(tab: BrowserTab) -> Text {
  said = tab.texts(css(".words .nell")).last() else panic("she has said nothing")
  said.strip_prefix("Nell: ") else panic("a screen reader isn't told who's speaking")
}
