fn with_fox_named(name: Str) -> Names {
  var names = Names()
  expect names.give(:fox, name)
  names
}

fn refusal_for_fox(typed: Str) -> Refusal? { Names().refusal(:fox, typed) }

test refusal_for_fox {
  ""              => some(:empty)
  "   "           => some(:empty)
  "Bartholomew J" => some(:too_long)
  "R2D2"          => some(:bad_character)
  "Pip[owl]"      => some(:bad_character)
  "Pip\tPop"      => some(:bad_character)
  "Pip 🦊"        => some(:bad_character)
  "Pip-\u{301}"   => some(:bad_character)
  "Nell\u{34f}"   => some(:bad_character)
  "[danger]"      => some(:bad_start)
  "-Pip"          => some(:bad_start)
  "’Enry"         => some(:bad_start)
  "\u{301}Pip"    => some(:bad_start)
  "\u{3164}"      => some(:bad_start)
  "bear"          => some(:usual_word_for(:bear))
  " OWL "         => some(:usual_word_for(:owl))
  "mr bell"       => some(:at_school(:mr_bell))
  "NELL"          => some(:is_nell)
}

test "a name that keeps the rules is taken as it was typed, less the spaces at its ends" {
  name = each(
    "Mary-Lou O'B",
    "O’Malley",
    "Jo ‘n’ Al",
    "x",
    "Wolstenholme",
    "Zoë",
    "Zoe\u{308}",
    "Éclair",
    "Лиса",
    "मोती",
    "Big  Ted",
    "FOX",
    "Dragon",
    "Nelly",
    "Mr Bear",
  )
  expect with_fox_named("  {name} ").word_for(:fox) == name
}

test "a letter and its accent are one character, however they were typed" {
  letter = each("é", "e\u{301}", "o\u{323}\u{300}")
  expect refusal_for_fox(letter.repeat(12)) is none
  expect refusal_for_fox(letter.repeat(13)) == :too_long
}

test "no animal can be named after anyone at school" {
  name = each("CALLUM", "marnie", "Mr BELL", "Priya", "sam", "theO")
  expect Names().refusal(each(Animal.all), name) is some(:at_school(_))
}

test "another animal's name is refused in any case, until that animal gives it up" {
  (name, again) = each(("Pickle", "pickle"), ("Zoë", "ZOË"), ("Zoë", "zoe\u{308}"))
  var names = with_fox_named(name)
  expect names.refusal(:owl, again) == :name_of(:fox) and names.refusal(:fox, again) is none
  expect names.refusal(:owl, "fox") == :usual_word_for(:fox)
  expect not names.give(:owl, again) and names == with_fox_named(name)
  expect names.give(:fox, "Fox") and names == Names()
  expect names.give(:owl, again) and Animal.all.filter(it => names.is_named(it)) == [:owl]
}

test "a name fills only its own blank, though it has another animal's word in it" {
  var names = with_fox_named("Mr Bear")
  expect names.give(:bear, "Owlet")
  expect names.fill("[fox], [bear] and [owl]") == "Mr Bear, Owlet and Owl"
}

test "a name can always be cleared, whatever the others are called" (
  picks: List<(Animal, Animal, Bool)>,
  animal: Animal,
) {
  var names = Names()
  for (named, after, is_loud) in picks {
    _ = names.give(named, if is_loud { after.usual_word.upper_ascii() } else { "Mr {after.name}" })
  }

  expect names.give(animal, animal.usual_word) and not names.is_named(animal)
}

test "a name with a bracket anywhere in it is refused" (before: Text, after: Text) {
  expect refusal_for_fox("P{before.first_bytes(4)}[{after.first_bytes(4)}") is not none
}
