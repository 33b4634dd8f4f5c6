// What Fox, Bear and Owl are called.
import unicode

import ./details { Detail }
import ./people { Person }

pub const max_characters = 12

// Who can be the companion. `detail` is the choice that brings it into the story, and `blank` is
// where the script wants this very animal's word, whoever the companion is.
pub table Animal | detail: Detail | blank: Str | usual_word: Str {
  fox            | :fox           | "[fox]"    | "Fox"
  bear           | :bear          | "[bear]"   | "Bear"
  owl            | :owl           | "[owl]"    | "Owl"
}

pub fn Animal.from_detail(detail: Detail) -> Animal? {
  claim if result is some(animal) { animal.detail == detail }
  claim (result is not none) == (detail.part == :companion)

  Animal.all.first_where(it => it.detail == detail)
}

// Why a name is refused.
pub type Refusal =
  | empty
  | too_long
  | bad_start
  | bad_character
  | is_nell
  | at_school(Person)
  | usual_word_for(Animal)
  | name_of(Animal)

// The word that each animal goes by. One that has no name goes by its usual word, so to clear a
// name is to give that word back.
pub type Names { fox: Text, bear: Text, owl: Text }
  claim every animal: Animal {
    word = @word_for(animal)
    word == animal.usual_word or is_allowed(word, animal, self)
  }

// The rules as README.md gives them.
pub spec fn is_allowed(name: Str, animal: Animal, names: Names) -> Bool {
  key = unicode.name_key(name)
  misspelling(name) is none
    and key != unicode.name_key("Nell")
    and (every person: Person { key != unicode.name_key(people.name(person)) })
    and every other: Animal {
      if other != animal {
        key != unicode.name_key(other.usual_word) and key != unicode.name_key(names.word_for(other))
      }
    }
}

pub fn Names.new() -> Names {
  Names { fox: Animal.fox.usual_word, bear: Animal.bear.usual_word, owl: Animal.owl.usual_word }
}

pub fn Names.word_for(self, animal: Animal) -> Str {
  match animal {
    :fox => @fox
    :bear => @bear
    :owl => @owl
  }
}

pub fn Names.is_named(self, animal: Animal) -> Bool { @word_for(animal) != animal.usual_word }

// No name has a bracket in it, so none can be taken for a blank.
pub fn Names.fill(self, script: Str) -> Text {
  script
    .replace(Animal.fox.blank, @fox)
    .replace(Animal.bear.blank, @bear)
    .replace(Animal.owl.blank, @owl)
}

// That one animal has this name, and the others are called what they were before.
pub spec fn Names.differs_by(self, before: Names, animal: Animal, name: Str) -> Bool {
  every it: Animal {
    @word_for(it) == if it == animal { name } else { before.word_for(it) }
  }
}

// Returns false, and does nothing, if the name is refused.
pub fn Names.give(edit self, animal: Animal, typed: Str) -> Bool {
  claim result == is_allowed(unicode.trim(typed), animal, old self)
  claim if not result { identical(self, old self) }
  claim if result { @differs_by(old self, animal, unicode.trim(typed)) }

  if @refusal(animal, typed) is not none { return false }
  name = unicode.trim(typed)
  match animal {
    :fox => @fox = name
    :bear => @bear = name
    :owl => @owl = name
  }

  true
}

// Returns none if this animal can have that name.
pub fn Names.refusal(self, animal: Animal, typed: Str) -> Refusal? {
  claim (result is none) == is_allowed(unicode.trim(typed), animal, self)

  name = unicode.trim(typed)
  if misspelling(name) is some(found) { return found }
  if is_same(name, "Nell") { return :is_nell }
  for person in Person.all {
    if is_same(name, people.name(person)) { return :at_school(person) }
  }

  for other in Animal.all {
    if other == animal { continue }
    if is_same(name, other.usual_word) { return :usual_word_for(other) }
    if is_same(name, @word_for(other)) { return :name_of(other) }
  }

  none
}

// You can always tell the animals apart.
pub proof fn no_two_share_a_word(names: Names, one: Animal, other: Animal) {
  claim if is_same(names.word_for(one), names.word_for(other)) { one == other }

  // A name was checked against the others when it was given, which leaves just the usual words.
  prove if is_same(one.usual_word, other.usual_word) { one == other } by {
    cases one
    cases other
  }
}

fn is_same(a: Str, b: Str) -> Bool { unicode.name_key(a) == unicode.name_key(b) }

fn misspelling(name: Str) -> Refusal? {
  if name.is_empty() { return :empty }
  var count = 0
  for character in unicode.graphemes(name) {
    if not is_letter(character) {
      if count == 0 { return :bad_start }
      if character is not " " | "-" | "'" | "’" | "‘" { return :bad_character }
    }

    count += 1
  }

  if count > max_characters { :too_long } else { none }
}

// A keyboard may type a letter's accents after it. Unicode also has letters and accents that can't
// be seen, with which a name could be blank, or pass for Nell's.
fn is_letter(character: Str) -> Bool {
  var has_letter = false
  for code in character.chars {
    is_accent = has_letter and unicode.mark_category(code) is some(:nonspacing_mark | :spacing_mark)
    if unicode.is_default_ignorable(code) or not (unicode.is_letter(code) or is_accent) {
      return false
    }

    has_letter = true
  }

  has_letter
}
