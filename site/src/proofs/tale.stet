part of tale

proof fn opening_has_no_blanks(detail: Detail, cast: Cast) {
  require Int(detail.part) < 3
  claim cast.fill(parent.line(detail)) == parent.line(detail)

  prove parent.without_blanks.has(detail)
  prove not parent.line(detail).has('[')
}

proof fn cast_so_far(tale: Tale) {
  spec start = tale.beats.size - tale.beats.size % part_count

  require tale.beats.size % part_count >= 3

  claim tale.cast_on(tale.next_night())
    == Cast { companion: tale.beats[start].line.detail, danger: tale.beats[start + 2].line.detail }
}
