import ./helpers/tales { opening, settled, story_of, tell_night }

fn offers(tale: Tale) -> List<Detail> { Detail.all.filter(it => tale.is_offered(it)) }

fn corrections(tale: Tale) -> List<Correction> {
  tale.beats.filter_map(beat => if beat.reply is :corrects(it) { some(it) } else { none })
}

test "a detail for the wrong part is refused, and so is a fourteenth night" {
  var tale = Tale(:left_out)
  expect not tale.tell(:sea) and tale.beats.is_empty()
  tale = settled(:left_out, 13)
  expect tale.is_finished() and not tale.tell(:fox)
}

test "bolder details are offered a step at a time, and the boldest from the seventh night" {
  var tale = Tale(:left_out)
  for detail in opening[..3] { tale.tell(detail) }
  expect offers(tale) == [:wicked, :greedy, :furious]

  tale = settled(:left_out, 1)
  tell_night(edit tale, [:showing_off])
  for night in 3..=7 {
    var peeked = copy tale
    for detail in opening[..3] { peeked.tell(detail) }
    expect offers(peeked).size == if night < 7 { 6 } else { 9 }
    peeked.tell(:showing_off)
    expect offers(peeked) == [:hide, :pillow, :flee, :peek, :hold_hands, :wave]
    tell_night(edit tale, [])
  }
}

test "attachment grows with each telling, up to the part's limit" {
  expect opening.map(it => attachment(settled(:left_out, 1).beats, it)) == [3, 1, 2, 1, 1, 1]
  expect opening.map(it => attachment(settled(:left_out, 2).beats, it)) == [4, 2, 3, 2, 2, 2]
  expect opening.map(it => attachment(settled(:left_out, 9).beats, it)) == [4, 2, 4, 3, 4, 3]
}

test "a detail that's dropped fades, while its replacement grows" {
  var tale = settled(:left_out, 5)
  tell_night(edit tale, [:peek])
  expect attachment(tale.beats, :hide) == 3 and attachment(tale.beats, :peek) == 1
  tell_night(edit tale, [])
  expect attachment(tale.beats, :hide) == 2 and attachment(tale.beats, :peek) == 2
}

test "the heart for defending a detail lasts, unless it's over the part's limit" {
  var tale = settled(:left_out, 1)
  tell_night(edit tale, [:owl, :wave])
  expect attachment(tale.beats, :fox) == 5 and attachment(tale.beats, :hide) == 3
  tell_night(edit tale, [])
  expect attachment(tale.beats, :fox) == 4 and attachment(tale.beats, :hide) == 4
}

test "the change that she resists on Friday is accepted on Saturday, after a good day" {
  var tale = settled(:left_out, 4)
  tell_night(edit tale, [:peek])
  expect story_of(tale, 5) == opening
  expect attachment(tale.beats, :hide) == 5
  tell_night(edit tale, [:peek])
  expect story_of(tale, 6) == [:fox, :sea, :dragon, :wicked, :peek, :dream]
}

test "she takes two fresh changes in a night, but not a third" {
  var tale = settled(:left_out, 1)
  tell_night(edit tale, [:greedy, :flee, :just_two])
  expect story_of(tale, 2) == [:fox, :sea, :dragon, :greedy, :flee, :dream]
}

test "a correction quotes the first night on which you used those words" {
  var tale = settled(:left_out, 1)
  tell_night(edit tale, [:peek])
  tell_night(edit tale, [])
  tell_night(edit tale, [:wave])
  [correction] = corrections(tale) else panic("she should have objected once")
  expect correction.tried.words
    == "So Nell slowed the bed right down, and gave the Dragon a very small wave."
  expect correction.quote.night == 2
  expect correction.quote.words
    == "So Nell lifted one corner of the quilt, switched on her torch, and had a proper look."
}

test "a quotation keeps the character that it was told with, though that has just changed" {
  var tale = settled(:left_out, 2)
  tell_night(edit tale, [:giant, :wave])
  [correction] = corrections(tale) else panic("she should have objected once")
  expect correction.quote.words.contains("until the Dragon had gone by")
  expect tale.beats_of(3)[4].line.words.contains("until the Giant had gone by")
}

test "a name is in the lines from that night on, and a quotation keeps the one it was told with" {
  var tale = settled(:guilty, 1)
  expect tale.name(:fox, "Pickle")
  tell_night(edit tale, [:bear])
  for _ in 3..=4 { tell_night(edit tale, []) }
  expect tale.name(:fox, "Pip") and tale.name(:owl, "Hoot")
  tell_night(edit tale, [:owl])
  start = "One night Nell's bed floated out of the window, with"
  steering = "at the end of it, doing the steering."
  expect [1, 2, 4, 5].map(night => tale.beats_of(night)[0].line.words)
    == ["Fox", "Pickle", "Pickle", "Pip"].map(name => "{start} {name} {steering}")
  expect corrections(tale).map(it => (Int(it.quote.night), it.quote.words))
    == [(1, "{start} Fox {steering}"), (2, "{start} Pickle {steering}")]
  expect corrections(tale)[1].tried.words == "{start} Hoot at the end of it, reading the map."
}
