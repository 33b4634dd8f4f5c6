import ./helpers/tales { settled, story_of, tell_night }
import ./tale { Tale }

fn suggested(tale: Tale) -> List<(Int, Detail)> {
  tale.ideas.map(idea => (Int(idea.night), idea.detail))
}

test "left to herself, she invents a place and finds two first steps" {
  expect suggested(settled(:left_out, 13)) == [(3, :socks), (6, :watching), (10, :wave)]
  expect suggested(settled(:guilty, 13)) == [(3, :umbrellas), (6, :searching), (10, :peek)]
}

test "her place is offered only once she has suggested it, and it takes root at once" {
  var early = settled(:picked_on, 2)
  early.tell(:fox)
  expect not early.is_offered(:jellies)

  var tale = settled(:picked_on, 3)
  tell_night(edit tale, [:jellies])
  expect story_of(tale, 4)[1] == :jellies
  expect beats.attachment(tale.beats, :jellies) == 2
}

test "a refused change comes back as her idea, but only if it touched her trouble" {
  var tale = settled(:left_out, 3)
  tell_night(edit tale, [:wave])
  expect suggested(tale) == [(3, :socks)]
  tell_night(edit tale, [])
  expect suggested(tale) == [(3, :socks), (5, :wave)]
  tell_night(edit tale, [:wave])
  expect beats.attachment(tale.beats, :wave) == 3

  var other = settled(:left_out, 3)
  tell_night(edit other, [:peek])
  tell_night(edit other, [])
  expect suggested(other) == [(3, :socks)]
}

test "after two corrections she suggests nothing, and saves it for a better night" {
  var tale = settled(:left_out, 2)
  tell_night(edit tale, [:forest, :watching, :hold_hands])
  expect has_turned_away(tale.beats_of(3)) and tale.ideas.is_empty()
  tell_night(edit tale, [])
  expect tale.ideas.is_empty()
  tell_night(edit tale, [])
  expect suggested(tale) == [(5, :socks)]
}
