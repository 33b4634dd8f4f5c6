// Your questions in the dark, and her answers.
import ../beats { Idea }
import ../calendar { Night }
import ../cast { Cast }
import ../people { Character, Person }
import ../questions { Exchange, Obstacle, Question }
import ../tale { Tale }
import ./nell

// This is shown at the first lights out.
pub const tip = "Each night you may ask her one thing. Guess who a character is like, and once you're right, you can ask how the story should go. Guess wrong, and she won't take a question the next night."

// These can be matched with her whispers. They're the same in every game, and give no trouble away.
pub table description(person: Person) -> Str {
  :callum  => "in Year Four"
  :marnie  => "new since Christmas"
  :mr_bell => "wears glasses on a string"
  :priya   => "her friend since nursery"
  :sam     => "kept in at playtime"
  :theo    => "has a wobbly tooth"
}

// The start of a guess, which a person finishes.
pub fn guess_about(character: Character, cast: Cast) -> Text {
  "Is {cast.mention(character)} a bit like"
}

// In the words of its own night, whoever the characters have become since.
pub fn question(tale: Tale, exchange: Exchange) -> Text {
  match exchange.question {
    :guess(character, person) =>
      "{guess_about(character, tale.cast_on(exchange.night))} {people.name(person)}?"
    :opinion(topic) => "How do you think the {topic.name} should go?"
  }
}

pub fn answer(tale: Tale, exchange: Exchange) -> Text {
  match exchange.answer {
    :yes => {
      :guess(_, person) = exchange.question else panic("she only says yes to a guess")
      tale.cast_on(exchange.night).fill(half_admission(person))
    }
    :no => "No. That's silly. I don't want any questions tomorrow."
    :right_as_it_is => "It's right as it is. Don't do anything to it."
    :hear_it_again => "I want to hear it again, the same as tonight. I'm still thinking about it."
    :reminds(idea) =>
      "I told you on {calendar.full_name(idea.night)}. I said, “{suggestion(tale, idea)}”"
    :suggests(detail) => suggestion(tale, Idea { night: exchange.night, detail })
  }
}

pub fn suggestion(tale: Tale, idea: Idea) -> Text {
  tale.cast_on(idea.night).fill(nell.suggestion(idea.detail))
}

table half_admission(person: Person) -> Str {
  :callum  => "A bit. They do the same walk. Don't tell Callum I said."
  :marnie  => "[Danger] might be a tiny bit like Marnie. Only round the pencil case."
  :mr_bell => "Maybe a bit. Lots of people have glasses, not only Mr Bell."
  :priya   => "A bit like Priya. Only the best bits. It's still [companion], though."
  :sam     => "[companion] might be a bit like Sam. They both like the same biscuits."
  :theo    => "A bit like Theo. Mostly the tooth. And the being next to me."
}

pub fn why_closed(obstacle: Obstacle, tale: Tale, night: Night) -> Text {
  cast = tale.cast_on(night)
  match obstacle {
    :too_late => "No more questions. She's saving her words for tomorrow."
    :turned_away => "You can't ask her anything while she's turned to the wall."
    :after_wrong_guess => "You guessed wrong last night, so she wants no questions tonight."
    :already_asked => "That was your one question for tonight."
    :known(character) => {
      person = people.stand_in(tale.trouble, character)
      "You know that {cast.mention(character)} is {people.name(person)}."
    }
    :crossed_out => "She said no."
    :hard_day => "She has no opinions after a hard day."
    :has_suggested => "She has made a suggestion tonight."
    :strangers_in(topic) => {
      strangers = questions.strangers_in(tale, topic).map(character => cast.mention(character))
      "Work out {strangers.join(" and ")} first."
    }
  }
}
