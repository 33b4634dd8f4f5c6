// The story's two characters can change from night to night, so everything that's said about them
// is written with blanks: [companion], [danger], and [Danger] for the start of a sentence.
import ./details { Detail }
import ./names { Animal, Names }
import ./people { Character }

pub data Cast { companion: Detail = :fox, danger: Detail = :dragon, names: Names = Names() }

// The cast after these details have been told, in this order.
pub fn Cast.of(details: [Detail], names: Names) -> Cast {
  claim result.companion == (details.last_where(it => it.part == :companion) else :fox)
  claim result.danger == (details.last_where(it => it.part == :danger) else :dragon)
  claim result.names == names

  var cast = Cast { names }
  for detail in details {
    if detail.part == :companion { cast.companion = detail }
    if detail.part == :danger { cast.danger = detail }
  }

  cast
}

pub fn Cast.fill(self, script: Str) -> Text {
  claim if not script.has('[') { result == script }
  claim if not has_characters(script) { result == @names.fill(script) }

  @names.fill(
    script
      .replace("[companion]", name(@companion))
      .replace("[danger]", "the {name(@danger)}")
      .replace("[Danger]", "The {name(@danger)}")
  )
}

pub fn has_characters(script: Str) -> Bool {
  script.contains("[companion]") or script.contains("[danger]") or script.contains("[Danger]")
}

pub fn Cast.animal(self) -> Animal {
  Animal.from_name(@companion.name) else panic("only an animal is a companion")
}

pub fn Cast.mention(self, character: Character) -> Text { @fill("[{character.name}]") }

// As it's written at the start of a sentence.
pub fn Cast.title(self, character: Character) -> Text {
  @fill(if character == :companion { "[companion]" } else { "[Danger]" })
}

table name(character: Detail) -> Str {
  :fox    => "[fox]"
  :bear   => "[bear]"
  :owl    => "[owl]"
  :dragon => "Dragon"
  :giant  => "Giant"
  :storm  => "Storm"
  else    => ""
}

test "the blanks are filled with the latest characters" {
  cast = Cast.of([:fox, :sea, :giant, :owl], Names())
  expect cast.fill("[Danger] saw [companion], and [companion] saw [danger].")
    == "The Giant saw Owl, and Owl saw the Giant."
}
