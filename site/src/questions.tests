import ./details { Trouble }
import ./examples { settled, tell_night }

fn open_guesses(tale: Tale, character: Character) -> List<Person> {
  Person.all.filter(person => tale.can_ask(:guess(character, person)))
}

fn ask(edit tale: Tale, question: Question) -> Answer? {
  if tale.ask(question) { tale.exchanges.last()?.answer } else { none }
}

test "she says yes to the right person for each character, and no to the other five" {
  (trouble, friend, other) = each(
    (Trouble.left_out, Person.priya, Person.marnie),
    (Trouble.picked_on, Person.theo, Person.callum),
    (Trouble.guilty, Person.sam, Person.mr_bell),
  )
  (character, right) = each((Character.companion, friend), (Character.danger, other))
  person = each(Person.all)
  var tale = settled(trouble, 1)
  expect ask(edit tale, :guess(character, person)) == if person == right { Answer.yes } else { :no }
}

test "a right guess is the night's one question, and that character stays known as it changes" {
  var tale = settled(:guilty, 2)
  expect ask(edit tale, :guess(:companion, :sam)) == :yes
  expect ask(edit tale, :guess(:danger, :mr_bell)) is none
  tell_night(edit tale, [:bear])
  expect tale.cast_on(3).companion == :bear and known_on(tale, :companion) == 2
  expect open_guesses(tale, :companion) == [] and open_guesses(tale, :danger).size == 6
}

test "a wrong guess closes the next night, and that name for that character alone" {
  var tale = settled(:guilty, 2)
  expect ask(edit tale, :guess(:companion, :mr_bell)) == :no
  tell_night(edit tale, [])
  expect obstacle(tale, 3, :guess(:danger, :mr_bell)) == :after_wrong_guess
  tell_night(edit tale, [])
  expect open_guesses(tale, :companion) == [:callum, :marnie, :priya, :sam, :theo]
  expect open_guesses(tale, :danger).size == 6
  expect tale.beats == settled(:guilty, 4).beats and tale.ideas == settled(:guilty, 4).ideas
}

test "you can ask after a whole story, on nights 1 to 12" {
  nights = each(0..=13)
  var tale = settled(:guilty, nights)
  expect tale.can_ask(:guess(:danger, :sam)) == (1 <= nights <= 12)
  tale.tell(:fox)
  expect not tale.can_ask(:guess(:danger, :sam))
}

test "one correction leaves her willing, and two don't" {
  var once = settled(:picked_on, 3), twice = settled(:picked_on, 3)
  tell_night(edit once, [:bear])
  tell_night(edit twice, [:bear, :giant])
  expect obstacle(once, 4, :guess(:danger, :callum)) is none
  expect obstacle(twice, 4, :guess(:danger, :callum)) == :turned_away
}
