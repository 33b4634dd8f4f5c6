// What you may ask Nell once the light is off, and what she answers.
import ./calendar { Night }
import ./ideas
import ./people { Character, Person, stand_in }
import ./tale { Tale }

const last_night_for_asking = 12

pub type Question = guess(Character, Person)

pub type Answer = yes | no

pub data Exchange { night: Night, question: Question, answer: Answer }

// Why a question is closed. The first four close all of a night's questions.
pub type Obstacle =
  | too_late
  | turned_away
  | after_wrong_guess
  | already_asked
  | known(Character)
  | crossed_out

pub fn asked_on(tale: Tale, night: Int) -> Exchange? {
  tale.exchanges.first_where(it => it.night == night)
}

// The night on which you worked out who this character is.
pub fn known_on(tale: Tale, character: Character) -> Night? {
  right_guess = Question.guess(character, stand_in(tale.trouble, character))
  tale.exchanges.first_where(it => it.question == right_guess)?.night
}

pub fn is_known(tale: Tale, character: Character) -> Bool { known_on(tale, character) is not none }

pub fn is_crossed_out(tale: Tale, character: Character, person: Person) -> Bool {
  tale.exchanges.any(it => it.question == :guess(character, person) and it.answer == :no)
}

// Returns none if the question is open. The tale ends with the whole of this night's story.
pub fn obstacle(tale: Tale, night: Night, question: Question) -> Obstacle? {
  if night > last_night_for_asking { return :too_late }
  if ideas.has_turned_away(tale.beats_of(night)) { return :turned_away }
  if tale.exchanges.any(it => it.night == night - 1 and it.answer == :no) {
    return :after_wrong_guess
  }

  if asked_on(tale, night) is not none { return :already_asked }
  match question {
    :guess(character, _) if is_known(tale, character) => :known(character)
    :guess(character, person) if is_crossed_out(tale, character, person) => :crossed_out
    else => none
  }
}

pub fn answer(tale: Tale, question: Question) -> Answer {
  match question {
    :guess(character, person) => if stand_in(tale.trouble, character) == person {
      :yes
    } else {
      :no
    }
  }
}
