// The people at school, and which of them the story's two characters stand for.
import ./details { Part, Trouble }

pub table Character | part: Part {
  companion         | :companion
  danger            | :danger
}

pub type Person = callum | marnie | mr_bell | priya | sam | theo

pub table stand_in(trouble: Trouble, character: Character) -> Person {
  :left_out  | :companion => :priya
  :left_out  | :danger    => :marnie
  :picked_on | :companion => :theo
  :picked_on | :danger    => :callum
  :guilty    | :companion => :sam
  :guilty    | :danger    => :mr_bell
}

pub table name(person: Person) -> Str {
  :callum  => "Callum"
  :marnie  => "Marnie"
  :mr_bell => "Mr Bell"
  :priya   => "Priya"
  :sam     => "Sam"
  :theo    => "Theo"
}
