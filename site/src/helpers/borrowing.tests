// Finds what Nell borrows from a line that she hasn't heard. When she talks about school most of
// her words are new, so this looks only for those that are in some line of yours.
import ../details { Detail }
import ./hearing { small_words, words_of }
import ../script/parent

// Alone, these point to no line. Keep creatures, objects and events out of this list.
const common_words = Set.of(words_of("""
  be have do doing don't could i'm she she's her your that who how as than too
  in out up down off by from about until one else something anything somebody anybody nobody
  """))

// The forms that don't just have a different ending.
const other_forms: List<(Text, Text)> = [
  ("blew", "blow"), ("broke", "break"), ("broken", "break"), ("drew", "draw"), ("flew", "fly"),
  ("flies", "fly"), ("fought", "fight"), ("held", "hold"), ("hidden", "hide"), ("shone", "shine"),
  ("skies", "sky"), ("stood", "stand"), ("teeth", "tooth"), ("wobbly", "wobble"), ("woke", "wake"),
]

// This is the same for "stays" as for "stayed".
fn stem(word: Str) -> Text {
  var root: Text = other_forms.first_where(it => it.0 == word)?.1 else word
  for ending in ["'s", "s", "ing", "ed", "e"] {
    if root.ends_with(ending) and root.size - ending.size >= 3 {
      root.truncate(root.size - ending.size)
    }
  }

  if root.size > 3 and root[root.size - 1] == root[root.size - 2] { root.truncate(root.size - 1) }
  root
}

// What a text could be known by: each telling word, and any three words in a row.
fn traces(text: Str) -> List<Text> {
  words = words_of(text)
  var found = words.filter(it => not small_words.has(it) and not common_words.has(it)).map(stem)
  for end in 3..=words.size { found.push(words[end - 3..end].map(stem).join(" ")) }
  found
}

const in_your_lines = Set.of(Detail.all.flat_map(detail => traces(parent.line(detail))))

// The traces of your lines that are in `said`, and not in `heard`.
pub fn borrowed(said: Str, heard: Str) -> List<Text> {
  known = traces(heard)
  traces(said).filter(it => in_your_lines.has(it) and not known.has(it))
}

test borrowed {
  "Sam sits by me.", ""                => []
  "Skies stay put.", ""                => ["sky", "stay"]
  "Skies stay put.", "The sky stayed." => []
  "Gluing it.", ""                     => ["glu"]
  "It shines.", ""                     => ["shin"]
  "It was me.", ""                     => ["it was me"]
}
