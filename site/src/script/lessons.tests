import ../helpers/borrowing { borrowed }
import ../helpers/hearing { unheard_words, words_of }
import ./nell
import ./parent

// Here she's talking about school, and only happens to use a word of yours.
table shared_by_chance(detail: Detail) -> Str {
  :lonely      => "I know what that's like"
  :open_window => "Marnie came over by herself"
  :peek        => "I could look at Mr Bell"
  :mend        => "you can still mend it"
  else         => ""
}

// A lesson is about school, so it has plenty of new words. But it can't have those that are only in
// your line. She suggests only what speaks to her trouble.
test "what she took from an idea that you never told has nothing from your line for it" {
  trouble = each(Trouble.all)
  detail = each(Detail.all.filter(it => it.speaks_to(trouble)))
  yours = words_of(parent.line(detail))
  hers: List<Text> = [nell.suggestion(detail), shared_by_chance(detail)]
  unheard = unheard_words(lesson(detail, trouble, was_told: false), hers)
  expect unheard.filter(word => yours.has(word)) == []
}

// Each of these happens to share a word with some line, and makes full sense to someone who has
// never heard it. Only add one if that's true of it too.
const standing_alone: List<Text> = [
  "I did think some things",
  "Priya plays with Marnie",
  "Callum takes my things",
  "It was me that broke Mr Bell's snow globe",
  "you have to wait until you're in a different class",
  "you have to watch out",
  "it has to land on somebody",
  "a lot of standing near people",
  "is always looking",
  "just likes making me",
  "Mr Bell keeps looking at the place",
  "has lost something. I don't see",
  "I know what that's like",
  "mean of me to mind",
  "makes my tummy feel worse",
  "she's still got Priya",
  "Mr Bell isn't hunting for me",
  "I'll wait until",
  "look cheerful",
  "the whole time, nothing else can happen",
  "I could look at Mr Bell",
  "looking at his shoes",
  "from behind the shed",
  "You can just ask",
  "six words. I counted",
  "he might stop",
  "playing with Priya",
  "practising into my pillow",
  "Mr Bell asks who did it",
  "I don't know what for",
  "for being in the way",
  "it stops being Sam",
  "Two is the right number",
  "or to tell them things",
  "Home's all right",
  "Marnie came over by herself, I wouldn't go away",
  "You never know who",
  "I'd like mine shut",
  "if I ever did want to say the rest",
  "a bit of sorry with a picture",
  "two friends, and I'm still one of them",
  "friends at the end, and nobody needs to know",
  "even when I don't want to",
  "make her play with me",
  "if it's to make something stop",
  "If I make Priya something",
  "you can still mend it a bit",
]

// All that she can say after her story, each with the only words that she's sure to have heard by
// then. Any other line may have gone untold in that game.
fn all_remarks() -> List<(Text, Text)> {
  var remarks: List<(Text, Text)> = [(keeping_it_in, "")]
  for trouble in Trouble.all {
    remarks.push((confession(trouble), ""))
    for detail in Detail.all.filter(it => it.theme is not none) {
      remarks.push((lesson(detail, trouble, was_told: true), parent.line(detail)))
      if detail.speaks_to(trouble) {
        remarks.push((lesson(detail, trouble, was_told: false), nell.suggestion(detail)))
      }
    }
  }

  remarks
}

fn leanings(said: Str, heard: Str) -> List<Text> {
  var rest = Text(said)
  for phrase in standing_alone { rest = rest.replace(phrase, "…") }
  borrowed(rest, heard)
}

test "what she took from the story borrows from no line that she may not have heard" {
  var found = Set<Text>()
  for (said, heard) in all_remarks() {
    extra = leanings(said, heard)
    if not extra.is_empty() { found.add("{said} ({extra.join(", ")})") }
  }

  expect found == Set()
}

test "each phrase that's let off is still one that she says" {
  remarks = all_remarks()
  expect standing_alone.filter(phrase => not remarks.any(it => it.0.contains(phrase))) == []
}

test "any clause of an unheard line would be caught in any of her remarks" {
  lines = Detail.all.map(it => Text(parent.line(it))).join(" ").replace("’", "")
  clauses = lines.split_in(ascii_set(".,:")).filter(it => words_of(it).size >= 3)
  for (said, heard) in all_remarks() {
    unheard = clauses.filter(it => not heard.contains(it.trim()))
    expect unheard.filter(clause => leanings("{said} {clause}.", heard).is_empty()) == []
  }
}

test "the sky that stays up would be caught in her lesson for peeking out" {
  said = lesson(:peek, :guilty, was_told: false) + " And the sky stays up."
  expect leanings(said, nell.suggestion(:peek)).has("sky")
}
