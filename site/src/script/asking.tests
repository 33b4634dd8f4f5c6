import ../details { Trouble }
import ../helpers/tales { settled, tell_night }

fn reply_to(trouble: Trouble, guess: Question) -> Text {
  var tale = settled(trouble, 1)
  expect tale.ask(guess)
  answer(tale, tale.exchanges[0])
}

test "she half admits a right guess in words for that person, and names nobody else" {
  (trouble, character) = (each(Trouble.all), each(Character.all))
  person = people.stand_in(trouble, character)
  said = reply_to(trouble, :guess(character, person))
  expect Person.all.filter(it => said.contains(people.name(it))) == [person] and not said.has('[')
}

test "her no is the same whoever it really is, so it hints at nobody" {
  (trouble, character) = (each(Trouble.all), each(Character.all))
  person = each(Person.all.filter(it => it != people.stand_in(trouble, character)))
  expect reply_to(trouble, :guess(character, person))
    == "No. That's silly. I don't want any questions tomorrow."
}

test "each person's few words match an early whisper about their own trouble, and no other" {
  (person, clue) = each(
    (Person.callum, "Year Four"),
    (Person.marnie, "Christmas"),
    (Person.mr_bell, "glasses on a string"),
    (Person.priya, "since nursery"),
    (Person.sam, "at playtime"),
    (Person.theo, "wobbly tooth"),
  )
  expect description(person).contains(clue)
  for trouble in Trouble.all {
    expect [1, 2, 3, 4].any(night => calendar.evening(trouble, night).whisper.contains(clue))
      == Character.all.any(it => people.stand_in(trouble, it) == person)
  }
}

test "an exchange keeps its own night's characters, and a reminder quotes what she really said" {
  var tale = settled(:left_out, 1)
  tale.ask(:guess(:danger, :marnie))
  tell_night(edit tale, [])
  tale.ask(:opinion(:reason))
  tell_night(edit tale, [:giant])
  for _ in 4..=5 { tell_night(edit tale, []) }
  tale.ask(:opinion(:reason))
  expect tale.cast_on(5).danger == :giant
  expect tale.exchanges.flat_map(it => [question(tale, it), answer(tale, it)]) == [
    "Is the Dragon a bit like Marnie?",
    "The Dragon might be a tiny bit like Marnie. Only round the pencil case.",
    "How do you think the reason should go?",
    "What if the Dragon has been watching us play? Just watching.",
    "How do you think the reason should go?",
    "I told you on the first Tuesday. I said, “What if the Dragon has been watching us play? Just watching.”",
  ]
}
