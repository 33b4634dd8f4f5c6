const ordinary = Day { mood: :ordinary, focus: :nothing }

fn small_change(hearts: Hearts) -> Change {
  Change { part: :rescue, hearts, step: :small, tried_before: 0 }
}

test "on the same day, attachment decides" {
  expect accepts(small_change(3), ordinary)
  expect not accepts(small_change(4), ordinary)
}

test "with the same attachment, the day decides" {
  expect accepts(small_change(4), Day { mood: :good, focus: :nothing })
  expect not accepts(small_change(2), Day { mood: :hard, focus: :nothing })
  expect accepts(small_change(1), Day { mood: :hard, focus: :nothing })
}

test "what she wonders about or clings to affects that part alone" {
  expect accepts(small_change(5), Day { ..ordinary, focus: :wonders(:rescue) })
  expect not accepts(small_change(4), Day { ..ordinary, focus: :wonders(:ending) })
  expect not accepts(small_change(2), Day { ..ordinary, focus: :clings(:rescue) })
  expect accepts(small_change(3), Day { ..ordinary, focus: :clings(:ending) })
}

test "a big change asks more of her, and her own idea asks less" {
  expect accepts(Change { ..small_change(1), step: :big }, ordinary)
  expect not accepts(Change { ..small_change(2), step: :big }, ordinary)
  expect accepts(Change { ..small_change(4), step: :her_idea }, ordinary)
}

test "each change in a night makes the next one harder" {
  expect accepts(Change { ..small_change(1), tried_before: 1 }, ordinary)
  expect not accepts(Change { ..small_change(2), tried_before: 1 }, ordinary)
  expect not accepts(Change { ..small_change(1), tried_before: 2 }, ordinary)
}
