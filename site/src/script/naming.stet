// Why a name is refused.
import ../names { Refusal, max_characters }
import ../people

pub fn why_refused(refusal: Refusal) -> Text {
  match refusal {
    :empty => "A name needs at least one letter."
    :too_long => "A name can have at most {max_characters} characters."
    :bad_start => "A name has to begin with a letter."
    :bad_character => "A name can only have letters, spaces, hyphens and apostrophes."
    :is_nell => "Nell is in the story already."
    :at_school(person) => "{people.name(person)} is somebody at school."
    :usual_word_for(animal) => "{animal.usual_word} is one of the other animals."
    :name_of(animal) => "The {animal.name} has that name already."
  }
}
