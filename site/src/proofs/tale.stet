part of tale

proof fn opening_has_no_characters(detail: Detail) {
  require Int(detail.part) < 3
  claim not has_characters(parent.line(detail))

  prove parent.without_characters.has(detail)
}

proof fn cast_so_far(tale: Tale) {
  spec start = tale.beats.size - tale.beats.size % part_count

  require tale.beats.size % part_count >= 3

  claim tale.cast_on(tale.next_night()) == Cast {
    companion: tale.beats[start].line.detail,
    danger: tale.beats[start + 2].line.detail,
    names: tale.names_on(tale.next_night()),
  }
}
