import ./details { lesson_parts }
import ./helpers/tales { settled, tell_night }
import ./temper

fn details_of(tale: Tale) -> List<Detail> { her_story(tale).map(piece => piece.detail) }

test "told the same story every night, she keeps it and adds her own ideas" {
  expect her_story(settled(:left_out, 13)) == [
    Piece { detail: :fox, source: :your_telling, night: 1 },
    Piece { detail: :socks, source: :her_idea, night: 3 },
    Piece { detail: :dragon, source: :your_telling, night: 1 },
    Piece { detail: :watching, source: :her_idea, night: 6 },
    Piece { detail: :wave, source: :her_idea, night: 10 },
    Piece { detail: :dream, source: :your_telling, night: 1 },
  ]
}

test "a change on the last night comes too late to take root, but one the night before doesn't" {
  var late = settled(:left_out, 12)
  tell_night(edit late, [:letter])
  expect late.beats.last()?.line.detail == :letter and details_of(late)[5] == :dream

  var in_time = settled(:left_out, 11)
  tell_night(edit in_time, [:letter])
  tell_night(edit in_time, [])
  expect her_story(in_time)[5] == Piece { detail: :letter, source: :your_telling, night: 12 }
}

test "a change that she stopped you from telling isn't in her story" {
  var tale = settled(:left_out, 7)
  tell_night(edit tale, [:owl, :letter])
  for _ in 9..=13 { tell_night(edit tale, []) }
  expect details_of(tale)[0] == :fox and details_of(tale)[5] == :dream
}

test "an idea that you took up is still credited to her" {
  var tale = settled(:left_out, 3)
  tell_night(edit tale, [:socks])
  for _ in 5..=13 { tell_night(edit tale, []) }
  expect her_story(tale)[1] == Piece { detail: :socks, source: :her_idea, night: 3 }
}

// A parent who has worked out her trouble, and who only tries a step toward it that she'll accept.
fn tell_wisely(edit tale: Tale) {
  last = tale.last_time() else panic("the first night is told by hand")
  day = calendar.day(tale.trouble, tale.next_night())
  next = Detail.all.last_where(it => {
    is_closer =
      it.speaks_to(tale.trouble) or (it.theme == tale.trouble and last.detail.theme != tale.trouble)
    is_closer
      and it.boldness >= last.detail.boldness
      and it != last.detail
      and tale.is_offered(it)
      and temper.accepts(tale.weigh(last.detail, it), day)
  })

  expect tale.tell(next else last.detail)
}

test "from every first story, each trouble can be fully answered" {
  var tale = Tale(each(Trouble.all))
  opening =
    lesson_parts.map(part => each(Detail.all.filter(it => it.part == part and it.boldness == 0)))
  tell_night(edit tale, opening)
  while not tale.is_finished() { tell_wisely(edit tale) }
  expect needs_met(her_story(tale), tale.trouble) == 3
}

test "it isn't too late for a parent who only listens for the first four nights" {
  var tale = settled(each(Trouble.all), 4)
  while not tale.is_finished() { tell_wisely(edit tale) }
  expect needs_met(her_story(tale), tale.trouble) == 3
}
