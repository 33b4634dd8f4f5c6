// The game that's being played. It's kept in the browser, and is the same in every tab.
import json { Json }
import storage
import widgets/dialog

import ./details { Trouble }
import ./game { Game, Move, Save }

data Bookmark { save: Save? = none }
Bookmark is Json

// A JSON field whose key is garbled gets skipped, so a damaged save could pass for an empty one.
fn read_bookmark(text: Str) -> Bookmark? {
  found = try json.try_decode<Bookmark>(text)
  if found.save is some(save) and not save.moves.is_empty() { return found }
  json.decode_strict<Bookmark>(text) catch _ { none }
}

live bookmark = storage.slot("bookmark", Bookmark {}, from_text: read_bookmark, shows_notice: false)

pub live is_save_lost = @bookmark.is_unreadable
pub live is_unsaved = @bookmark.has_failed

// These are none until the player begins.
pub live saved = @bookmark.value.save
pub live current = @saved.map(save => Game.load(save))

pub live moves_made = @saved?.moves.size else 0

// The next button appears where the last one was, so the second half of a double click would
// answer a question that the player hasn't read.
action pause() {
  skip if running

  await sleep(300ms)
}

// Returns false for a press that should be ignored.
pub fn take_press() -> Bool {
  if pause.running { return false }
  pause()
  true
}

pub fn make(move: Move) {
  shown = copy @saved else return
  if not take_press() { return }
  @bookmark.change(it => {
    if edit it.save is some(save) { save.add(move, shown) }
  })
}

// Begins a game in place of `shown`, which is the save that the player was asked about. If another
// tab has played since then, they haven't agreed to forget that, so it's kept.
pub fn begin(shown: Save?) {
  if not take_press() { return }

  // The first trouble is chosen at random. After that they take turns, so that none comes twice
  // before the player has met all three.
  index = if shown is some(last) { Int(last.trouble) + 1 } else { Random.below(Trouble.all.size) }
  trouble = Trouble.all[index % Trouble.all.size]
  @bookmark.change(it => {
    if it.save == shown { it.save = Save { trouble } }
  })
}

// Asks whether to forget this game, and begins another if so. Returns the player's answer.
pub fn ask_to_begin(question: Str) -> ignorable Bool {
  // The second half of a double click isn't a wish to begin again.
  if pause.running { return false }

  // Another tab may play on while the question is open.
  shown = copy @saved
  is_agreed = await dialog.confirm(
    question,
    detail: "These nights will be forgotten, and something different will be wrong at school.",
    accept: "Forget these nights",
    is_destructive: true,
  )
  if is_agreed { begin(shown) }
  is_agreed
}
