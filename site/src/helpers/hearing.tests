// Finds what Nell says that nobody said before her. Every word needs a source, unless it's listed
// here. So keep creatures, objects, events and sayings out of these lists.

// Her manner is her own.
const asides: List<Text> = [
  "once upon a time", "the end", "you have to gasp", "which is real", "like this", "this big",
]

// These only hold a sentence together.
pub const small_words = Set.of(words_of("""
  a the and but so then because even really just only all
  i me my we us you it its they them there
  is was were had been did didn't wasn't hadn't not can can't
  go went going get got of to at on over with for
  """))

// She may say the first of each pair if she has heard the second.
const her_words: List<(Text, Text)> = [
  ("made", "making"),
  ("tippy", "tip"),
  ("roofs", "rooftops"),
  ("warm", "warmed"),
  ("wobble", "wobbled"),
  ("rained", "rains"),
  ("thursday", "thursdays"),
  ("came", "rolled"),
  ("do anything", "nothing could be done"),
  ("take", "snatch"),
  ("punished", "punish"),
  ("picks", "picked"),
  ("whole time", "all night"),
  ("from", "a little way off"),
  ("looking", "searching"),
  ("anything", "nothing"),
  ("make a sound", "kept very quiet"),
  ("fighting", "fought"),
  ("have to", "all alone"),
  ("fast", "faster"),
  ("count", "counted"),
]

pub fn words_of(text: Str) -> List<Text> {
  gaps = ascii_set(" \n.,:!?-")
  plain = text.lower_ascii().replace("‘", "").replace("’", "")
  plain.split_in(gaps).filter(word => not word.is_empty()).map(word => Text(word))
}

// With a space at each end, so that a phrase is found only as whole words.
fn spaced(text: Str) -> Text { " {words_of(text).join(" ")} " }

// The words of `said` that have no source in `heard`.
pub fn unheard_words(said: Str, heard: [Text]) -> List<Text> {
  source = spaced(heard.join(" "))
  var rest = spaced(said)
  for phrase in asides + her_words.filter(it => source.contains(" {it.1} ")).map(it => it.0) {
    while rest.contains(" {phrase} ") { rest = rest.replace(" {phrase} ", " ") }
  }

  words_of(rest).filter(word => not small_words.has(word) and not source.contains(" {word} "))
}

expect unheard_words("And it made a STAR, like this.", ["Making ‘a star.’"]) == []
expect unheard_words("And it made a star.", ["It was startled."]) == ["made", "star"]
