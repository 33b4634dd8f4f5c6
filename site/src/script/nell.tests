import ../helpers/tales { settled }

expect when(4, 5) == "Last night"
expect when(2, 8) == "On Tuesday"
expect when(1, 8) == "On the first Monday"
expect when(8, 13) == "On Monday"

test "she has words for everything that can strike home, and for everything that she can suggest" {
  trouble = each(Trouble.all)
  for detail in Detail.all.filter(it => it.speaks_to(trouble)) {
    expect not when_it_strikes_home(detail).says.is_empty() and not suggestion(detail).is_empty()
  }

  expect settled(trouble, 13).ideas.all(idea => not suggestion(idea.detail).is_empty())
}

test "the circumstances name the day, and its focus only when that's this part" {
  change = Change { part: :rescue, hearts: 2, step: :big, tried_before: 1 }
  expect circumstances(change, Day { mood: :hard, focus: :clings(:rescue) })
    == ["a hard day", "clinging to this part", "a big leap", "not tonight's first change"]
  gentle = Change { ..change, step: :small, tried_before: 0 }
  expect circumstances(gentle, Day { mood: :good, focus: :wonders(:ending) }) == ["a good day"]
}
