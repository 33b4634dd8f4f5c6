expect Part.all.size == part_count

test "each lesson has one detail of each boldness for each trouble" {
  (part, trouble, boldness) = (each(lesson_parts), each(Trouble.all), each(0..3))
  expect Detail.all.count(it => it.part == part and it.theme == trouble and it.boldness == boldness)
    == 1
}

test "a small change is one move along or across" {
  nearby = Detail.all.filter(it => it.part == :rescue and is_small_change(:peek, it))
  expect nearby == [:hide, :hold_hands, :wave, :own_up]
  expect not is_small_change(:hide, :own_up)
}

test "a new place or a new character is one move away" {
  expect is_small_change(:sea, :socks) and is_small_change(:fox, :owl)
}
