// The game that's being played. It's kept in the browser, and is the same in every tab.
import json { Json }
import storage

import ./details { Trouble }
import ./game { Game, Move, Save }

data Bookmark { save: Save? = none }
Bookmark is Json

live bookmark = storage.slot("bookmark", Bookmark {})

// This is none until the player begins.
pub live current = @bookmark.value.save.map(save => Game.load(save))
pub live moves_made = @bookmark.value.save?.moves.size else 0

// The next button appears where the last one was, so the second half of a double click would
// answer a question that the player hasn't read.
action pause() {
  skip if running

  await sleep(300ms)
}

pub fn make(move: Move) {
  if pause.running { return }
  shown = copy @bookmark.value.save else return
  pause()
  @bookmark.change(it => {
    if edit it.save is some(save) { save.add(move, shown) }
  })
}

// The first trouble is chosen at random. After that they take turns, so that none comes twice
// before the player has met all three.
pub fn begin() {
  if pause.running { return }
  pause()
  index = if @current is some(game) {
    Int(game.tale.trouble) + 1
  } else {
    Random.below(Trouble.all.size)
  }

  // The only game that may be forgotten is the one on this screen.
  shown = copy @bookmark.value.save
  trouble = Trouble.all[index % Trouble.all.size]
  @bookmark.change(it => {
    if it.save == shown { it.save = Save { trouble } }
  })
}
