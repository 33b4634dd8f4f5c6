import ../hearing { unheard_words, words_of }
import ./nell
import ./parent

// Here she's talking about school, and only happens to use a word of yours.
table shared_by_chance(detail: Detail) -> Str {
  :lonely      => "I know what that's like"
  :open_window => "Marnie came over by herself"
  :peek        => "I could look at Mr Bell"
  :mend        => "you can still mend it"
  else         => ""
}

// A lesson is about school, so it has plenty of new words. But it can't have those that are only in
// your line. She suggests only what speaks to her trouble.
test "what she took from an idea that you never told has nothing from your line for it" {
  trouble = each(Trouble.all)
  detail = each(Detail.all.filter(it => it.speaks_to(trouble)))
  yours = words_of(parent.line(detail))
  hers: List<Text> = [nell.suggestion(detail), shared_by_chance(detail)]
  unheard = unheard_words(lesson(detail, trouble, was_told: false), hers)
  expect unheard.filter(word => yours.has(word)) == []
}
