import ./details { Trouble }
import ./helpers/tales { settled, tell_night }

fn open_guesses(tale: Tale, character: Character) -> List<Person> {
  Person.all.filter(person => tale.can_ask(:guess(character, person)))
}

fn ask(edit tale: Tale, question: Question) -> Answer? {
  if tale.ask(question) { tale.exchanges.last()?.answer } else { none }
}

test "she says yes to the right person for each character, and no to the other five" {
  (trouble, friend, other) = each(
    (Trouble.left_out, Person.priya, Person.marnie),
    (Trouble.picked_on, Person.theo, Person.callum),
    (Trouble.guilty, Person.sam, Person.mr_bell),
  )
  (character, right) = each((Character.companion, friend), (Character.danger, other))
  person = each(Person.all)
  var tale = settled(trouble, 1)
  expect ask(edit tale, :guess(character, person)) == if person == right { Answer.yes } else { :no }
}

test "a right guess is the night's one question, and that character stays known as it changes" {
  var tale = settled(:guilty, 2)
  expect ask(edit tale, :guess(:companion, :sam)) == :yes
  expect ask(edit tale, :guess(:danger, :mr_bell)) is none
  tell_night(edit tale, [:bear])
  expect tale.cast_on(3).companion == :bear and known_on(tale, :companion) == 2
  expect open_guesses(tale, :companion) == [] and open_guesses(tale, :danger).size == 6
}

test "a wrong guess closes the next night, and that person for that character alone" {
  var tale = settled(:guilty, 2)
  expect ask(edit tale, :guess(:companion, :mr_bell)) == :no
  tell_night(edit tale, [])
  expect obstacle(tale, 3, :guess(:danger, :mr_bell)) == :after_wrong_guess
  tell_night(edit tale, [])
  expect open_guesses(tale, :companion) == [:callum, :marnie, :priya, :sam, :theo]
  expect open_guesses(tale, :danger).size == 6
  expect tale.beats == settled(:guilty, 4).beats and tale.ideas == settled(:guilty, 4).ideas
}

test "you can ask after a whole story, on nights 1 to 12" {
  nights = each(0..=13)
  var tale = settled(:guilty, nights)
  expect tale.can_ask(:guess(:danger, :sam)) == (1 <= nights <= 12)
  tale.tell(:fox)
  expect not tale.can_ask(:guess(:danger, :sam))
}

test "one correction leaves her willing, and two don't" {
  var once = settled(:picked_on, 3), twice = settled(:picked_on, 3)
  tell_night(edit once, [:bear])
  tell_night(edit twice, [:bear, :giant])
  expect obstacle(once, 4, :guess(:danger, :callum)) is none
  expect obstacle(twice, 4, :guess(:danger, :callum)) == :turned_away
}

// Both characters were worked out on the first two nights, and nothing has been changed.
fn both_known(nights: Int) -> Tale {
  var tale = settled(:guilty, 1)
  expect tale.ask(:guess(:companion, :sam))
  tell_night(edit tale, [])
  expect tale.ask(:guess(:danger, :mr_bell))
  for _ in 2..nights { tell_night(edit tale, []) }
  tale
}

fn open_topics(tale: Tale) -> List<Topic> { Topic.all.filter(it => tale.can_ask(:opinion(it))) }

test "the reason needs the danger known, the rescue the companion, and the ending both" {
  (guess, topic) = each(
    (Question.guess(:companion, :sam), Topic.rescue),
    (Question.guess(:danger, :mr_bell), Topic.reason),
  )
  var tale = settled(:guilty, 1)
  expect open_topics(tale) == []
  tale.ask(guess)
  tell_night(edit tale, [])
  expect open_topics(tale) == [topic]
}

// She suggests something on nights 3, 6 and 10, and nights 4, 8 and 12 follow hard days.
test "her opinion is closed after a hard day, or a suggestion" {
  night = each(3..=13)
  expect open_topics(both_known(night)).size == if night is 5 | 7 | 9 | 11 { 3 } else { 0 }
}

test "she wishes for the boldest only on hearing the first step twice running, from night 7" {
  var tale = both_known(2)
  tell_night(edit tale, [:peek])
  for _ in 4..=5 { tell_night(edit tale, []) }
  expect ask(edit tale, :opinion(:rescue)) == :hear_it_again
  tell_night(edit tale, [])
  tell_night(edit tale, [:letter])
  expect answer(tale, 7, :opinion(:ending)) == :hear_it_again
  expect answer(tale, 7, :opinion(:rescue)) == :suggests(:own_up)
}

test "she goes by what was told, and not by a line that she stopped" {
  var tale = both_known(4)
  tell_night(edit tale, [:peek])
  expect not tale.has_told(:peek) and ask(edit tale, :opinion(:rescue)) == :suggests(:peek)
  expect tale.ideas.last() == Idea { night: 5, detail: :peek }
}

test "another trouble's boldest detail isn't right as it is" {
  var tale = both_known(2)
  tell_night(edit tale, [:peek])
  for _ in 4..=6 { tell_night(edit tale, []) }
  tell_night(edit tale, [:wave])
  tell_night(edit tale, [])
  tell_night(edit tale, [:invite])
  expect tale.has_told(:invite) and ask(edit tale, :opinion(:rescue)) == :suggests(:peek)
}

test "she reminds you of a wish that she suggested unasked, and has no new idea" {
  var tale = both_known(7)
  expect ask(edit tale, :opinion(:reason)) == :reminds(Idea { night: 6, detail: :searching })
  expect tale.ideas == both_known(7).ideas and open_topics(tale) == []
}
