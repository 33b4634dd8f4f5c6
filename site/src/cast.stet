// The story's two characters can change from night to night, so everything that's said about them
// is written with blanks: [companion], [danger], and [Danger] for the start of a sentence.
import ./details { Detail }
import ./names { Animal, Names }
import ./people { Character }

// What can be the danger. `detail` is the choice that brings it into the story.
pub table Monster | detail: Detail | word: Str {
  dragon          | :dragon        | "Dragon"
  giant           | :giant         | "Giant"
  storm           | :storm         | "Storm"
}

pub fn Monster.from_detail(detail: Detail) -> Monster? {
  claim if result is some(monster) { monster.detail == detail }
  claim (result is not none) == (detail.part == :danger)

  Monster.all.first_where(it => it.detail == detail)
}

pub data Cast { companion: Animal = :fox, danger: Monster = :dragon, names: Names = Names() }

// The cast after these details have been told, in this order.
pub fn Cast.of(details: [Detail], names: Names) -> Cast {
  claim result.companion.detail == (details.last_where(it => it.part == :companion) else :fox)
  claim result.danger.detail == (details.last_where(it => it.part == :danger) else :dragon)
  claim result.names == names

  var cast = Cast { names }
  for detail in details {
    if Animal.from_detail(detail) is some(animal) { cast.companion = animal }
    if Monster.from_detail(detail) is some(monster) { cast.danger = monster }
  }

  cast
}

pub fn Cast.fill(self, script: Str) -> Text {
  claim if not script.has('[') { result == script }
  claim if not has_characters(script) { result == @names.fill(script) }

  @names.fill(
    script
      .replace("[companion]", @mention(:companion))
      .replace("[danger]", @mention(:danger))
      .replace("[Danger]", @title(:danger))
  )
}

pub fn has_characters(script: Str) -> Bool {
  script.contains("[companion]") or script.contains("[danger]") or script.contains("[Danger]")
}

// As it's written in the middle of a sentence.
pub fn Cast.mention(self, character: Character) -> Text {
  match character {
    :companion => @names.word_for(@companion)
    :danger => "the {@danger.word}"
  }
}

// As it's written at the start of a sentence.
pub fn Cast.title(self, character: Character) -> Text {
  match character {
    :companion => @names.word_for(@companion)
    :danger => "The {@danger.word}"
  }
}

test "the blanks are filled with the latest characters" {
  cast = Cast.of([:fox, :sea, :giant, :owl], Names())
  expect cast.fill("[Danger] saw [companion], and [companion] saw [danger].")
    == "The Giant saw Owl, and Owl saw the Giant."
}
