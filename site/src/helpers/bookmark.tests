// What the page keeps in the browser's storage.
import json { Json }
import test_tabs { BrowserTab }

import ../details { Trouble }
import ../game { Move, Save }

const storage_key = "bookmark"

data Stored { save: Save? }
Stored is Json

pub fn stored_text(tab: BrowserTab) -> Text? { tab.stored(:local, storage_key) }

pub fn stored_save(tab: BrowserTab) -> Save? { json.decode<Stored>(try stored_text(tab)).save }

// Where a save that can't be read is put, once a new game has begun.
pub fn unread_text(tab: BrowserTab) -> Text? { tab.stored(:local, "{storage_key}.unread") }

// These do what another tab does when it saves. A tab that's frozen doesn't hear of it.
pub fn store_text(tab: BrowserTab, text: Str?, is_heard: Bool = true) {
  tab.store(:local, storage_key, text, is_heard: is_heard)
}

pub fn store_game(tab: BrowserTab, trouble: Trouble, moves: List<Move>, is_heard: Bool = true) {
  text = json.encode(Stored { save: Save { trouble, moves } })
  store_text(tab, text, is_heard: is_heard)
}
