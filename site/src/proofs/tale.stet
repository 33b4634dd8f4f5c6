part of tale

proof fn opening_has_no_characters(detail: Detail, cast: Cast) {
  require Int(detail.part) < 3
  claim cast.fill(parent.line(detail)) == cast.names.fill(parent.line(detail))

  prove parent.without_characters.has(detail)
  prove not has_characters(parent.line(detail))
}

proof fn cast_so_far(tale: Tale) {
  spec start = tale.beats.size - tale.beats.size % part_count

  require tale.beats.size % part_count >= 3

  claim tale.cast_on(tale.next_night()) == Cast {
    companion: tale.beats[start].line.detail,
    danger: tale.beats[start + 2].line.detail,
    names: tale.names_on(tale.next_night()),
  }
}
