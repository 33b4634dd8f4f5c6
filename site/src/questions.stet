// What you may ask Nell once the light is off, and what she answers.
import ./beats { Idea }
import ./calendar { Night }
import ./details { Detail, Part, boldest, first_step, part_count }
import ./ideas
import ./people { Character, Person, stand_in }
import ./tale { Tale, first_bold_night }

const last_night_for_asking = 12

// The parts on which you can ask her opinion.
pub table Topic | part: Part {
  reason        | :reason
  rescue        | :rescue
  ending        | :ending
}

pub type Question = guess(Character, Person) | opinion(Topic)

// The first two answer a guess, and the rest are her opinions.
pub type Answer = yes | no | right_as_it_is | hear_it_again | reminds(Idea) | suggests(Detail)

pub data Exchange { night: Night, question: Question, answer: Answer }

// Why a question is closed. The first four close all of a night's questions.
pub type Obstacle =
  | too_late
  | turned_away
  | after_wrong_guess
  | already_asked
  | known(Character)
  | crossed_out
  | hard_day
  | has_suggested
  | strangers_in(Topic)

pub fn asked_on(tale: Tale, night: Int) -> Exchange? {
  claim every exchange: Exchange {
    (result == exchange) == (tale.exchanges.has(exchange) and exchange.night == night)
  }

  tale.exchanges.first_where(it => it.night == night)
}

spec fn Exchange.admits(self, character: Character) -> Bool {
  @answer == :yes and @question is :guess(guessed, _) and guessed == character
}

spec fn has_admitted(tale: Tale, character: Character) -> Bool {
  any exchange in tale.exchanges { exchange.admits(character) }
}

// The night on which you worked out who this character is.
pub fn known_on(tale: Tale, character: Character) -> Night? {
  claim (result is not none) == has_admitted(tale, character)
  claim if result is some(night) {
    any exchange in tale.exchanges { exchange.night == night and exchange.admits(character) }
  }

  right_guess = Question.guess(character, stand_in(tale.trouble, character))
  tale.exchanges.first_where(it => it.question == right_guess)?.night
}

pub fn is_known(tale: Tale, character: Character) -> Bool { known_on(tale, character) is not none }

pub fn is_crossed_out(tale: Tale, character: Character, person: Person) -> Bool {
  // You're never led to rule out the right person.
  claim if result { person != stand_in(tale.trouble, character) }

  tale.exchanges.any(it => it.question == :guess(character, person) and it.answer == :no)
}

// The rules as README.md gives them.
pub spec fn is_open(tale: Tale, night: Night, question: Question) -> Bool {
  will_talk = night <= 12
    and tale.beats.count(beat => beat.line.night == night and beat.reply is :corrects(_)) < 2
    and every it in tale.exchanges {
      it.night != night and not (it.night == night - 1 and it.answer == :no)
    }

  will_talk and match question {
    :guess(character, _) => not has_admitted(tale, character)
      and every it in tale.exchanges { it.question != question }
    :opinion(topic) => calendar.day(tale.trouble, night).mood != :hard
      and (topic == :rescue or has_admitted(tale, :danger))
      and (topic == :reason or has_admitted(tale, :companion))
      and every idea in tale.ideas { idea.night != night }
  }
}

// Returns none if the question is open. The tale ends with the whole of this night's story.
pub fn obstacle(tale: Tale, night: Night, question: Question) -> Obstacle? {
  claim (result is none) == is_open(tale, night, question)

  if night > last_night_for_asking { return :too_late }
  if ideas.has_turned_away(tale.beats_of(night)) { return :turned_away }
  if tale.exchanges.any(it => it.night == night - 1 and it.answer == :no) {
    return :after_wrong_guess
  }

  if asked_on(tale, night) is not none { return :already_asked }
  match question {
    :guess(character, _) if is_known(tale, character) => :known(character)
    :guess(character, person) if is_crossed_out(tale, character, person) => :crossed_out
    :opinion(_) if calendar.day(tale.trouble, night).mood == :hard => :hard_day
    :opinion(_) if tale.ideas.any(idea => idea.night == night) => :has_suggested
    :opinion(topic) if not strangers_in(tale, topic).is_empty() => :strangers_in(topic)
    else => none
  }
}

// The characters that you've still to work out before you can ask about this.
pub fn strangers_in(tale: Tale, topic: Topic) -> List<Character> {
  Character.all.filter(character => needs(topic, character) and not is_known(tale, character))
}

table needs(topic: Topic, character: Character) -> Bool {
  :reason | :danger    => true
  :rescue | :companion => true
  :ending | _          => true
  _       | _          => false
}

// How far that night's version of a part went toward what she needs, from 0 to 2.
spec fn reached(tale: Tale, night: Int, part: Part) -> Int {
  told = tale.beats.get((night - 1) * part_count + Int(part))?.line.detail else return 0
  if told.theme == tale.trouble { told.boldness } else { 0 }
}

spec fn is_her_opinion(reply: Answer, tale: Tale, night: Night, part: Part) -> Bool {
  so_far = reached(tale, night, part)
  if so_far == 2 { return reply == :right_as_it_is }
  if so_far == 1 and (night < 7 or reached(tale, night - 1, part) != 1) {
    return reply == :hear_it_again
  }

  wish = match reply {
    :reminds(idea) if tale.ideas.has(idea) => idea.detail
    :suggests(detail) if not tale.has_suggested(detail) => detail
    else => return false
  }

  wish.part == part and wish.theme == tale.trouble and wish.boldness == so_far + 1
}

pub fn answer(tale: Tale, night: Night, question: Question) -> Answer {
  claim if question is :opinion(topic) { is_her_opinion(result, tale, night, topic.part) }

  match question {
    :guess(character, person) if stand_in(tale.trouble, character) == person => :yes
    :guess(_, _) => :no
    :opinion(topic) => opinion(tale, night, topic.part)
  }
}

fn opinion(tale: Tale, night: Night, part: Part) -> Answer {
  (step, goal) = (first_step(tale.trouble, part), boldest(tale.trouble, part))
  tonight = told_on(tale, night, part)
  if tonight == goal { return :right_as_it_is }
  if tonight != step { return wish_for(tale, step) }
  is_ready = night >= first_bold_night and told_on(tale, night - 1, part) == step
  if is_ready { wish_for(tale, goal) } else { :hear_it_again }
}

fn told_on(tale: Tale, night: Night, part: Part) -> Detail {
  tale.beats[(night - 1) * part_count + Int(part)].line.detail
}

fn wish_for(tale: Tale, wish: Detail) -> Answer {
  earlier = tale.ideas.first_where(idea => idea.detail == wish) else return :suggests(wish)
  :reminds(earlier)
}
