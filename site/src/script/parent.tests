import ../cast { Cast, Monster }
import ../names { Animal }

// A correction finds the night that it quotes by its words, so no two details may share them.
test "every detail has its own words and its own label" {
  expect Set.of(Detail.all.map(it => Text(line(it)))).size == Detail.all.size
  expect Set.of(Detail.all.map(it => Text(label(it)))).size == Detail.all.size
}

test "a line names the characters that it's told with, and no others, and has no blank left" {
  companion = each(Animal.all)
  danger = each(Monster.all)
  for detail in Detail.all.filter(it => it.part is not :companion | :danger) {
    script = line(detail).lower_ascii()
    words = Cast { companion, danger }.fill(line(detail))
    named = Detail.all.filter(
      it => it.part is :companion | :danger and words.lower_ascii().contains(it.name)
    )
    expect named.has(companion.detail) == script.contains("[companion]")
    expect named.has(danger.detail) == script.contains("[danger]")
    expect named.all(it => it == companion.detail or it == danger.detail) and not words.has('[')
  }
}
