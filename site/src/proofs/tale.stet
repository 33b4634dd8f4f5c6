part of tale

proof fn opening_has_no_characters(detail: Detail) {
  require Int(detail.part) < opening_lines
  claim not has_characters(parent.line(detail))

  // The build has already looked through the lines.
  prove parent.without_characters.has(detail)
}

proof fn cast_so_far(tale: Tale) {
  spec start = tale.beats.size - tale.beats.size % part_count

  require tale.beats.size % part_count >= opening_lines

  spec cast = tale.cast_on(tale.next_night())
  claim cast.companion.detail == tale.beats[start].line.detail
  claim cast.danger.detail == tale.beats[start + Int(Part.danger)].line.detail
  claim cast.names == tale.names_on(tale.next_night())
}

// The next line has no blank for a character, or else tonight's opening has brought them both in.
proof fn cast_fits_the_line(tale: Tale, detail: Detail) {
  spec start = tale.beats.size - tale.beats.size % part_count
  spec cast = tale.cast_on(tale.next_night())

  require not tale.is_finished() and detail.part == tale.next_part()

  claim if tale.beats.size - start < opening_lines {
    not has_characters(parent.line(detail))
  } else {
    Animal.from_detail(tale.beats[start].line.detail) == cast.companion
      and Monster.from_detail(tale.beats[start + Int(Part.danger)].line.detail) == cast.danger
  }

  if Int(detail.part) < opening_lines {
    opening_has_no_characters(detail)
  } else {
    cast_so_far(tale)
  }
}

pub proof fn offers_ignore_words(ours: Tale, theirs: Tale, detail: Detail) {
  require ours.is_like(theirs)
  claim ours.is_offered(detail) == theirs.is_offered(detail)
}

proof fn tries_ignore_words(ours: [Beat], theirs: [Beat], night: Int) {
  require are_alike(ours, theirs)
  claim ours.count(beat => beat.line.night == night and beat.reply is :accepts(_) | :corrects(_))
    == theirs.count(beat => beat.line.night == night and beat.reply is :accepts(_) | :corrects(_))
}

pub proof fn replies_ignore_words(ours: Tale, theirs: Tale, detail: Detail) {
  require ours.is_like(theirs) and ours.is_offered(detail) and theirs.is_offered(detail)
  claim ours.answer(detail).is_like(theirs.answer(detail))

  tries_ignore_words(ours.beats, theirs.beats, ours.next_night())
  prove ours.last_time()?.detail == theirs.last_time()?.detail
  if ours.last_time() is some(last) {
    hearts_ignore_words(ours.beats, theirs.beats, last.detail)
    prove ours.weigh(last.detail, detail) == theirs.weigh(last.detail, detail)
  }
}

proof fn corrections_ignore_words(ours: [Beat], theirs: [Beat], night: Int) {
  require are_alike(ours, theirs)
  claim ours.count(beat => beat.line.night == night and beat.reply is :corrects(_))
    == theirs.count(beat => beat.line.night == night and beat.reply is :corrects(_))
}

pub proof fn asking_ignores_words(ours: Tale, theirs: Tale, night: Night, question: Question) {
  require ours.is_like(theirs) and night * part_count <= ours.beats.size
  claim questions.is_open(ours, night, question) == questions.is_open(theirs, night, question)
  claim questions.answer(ours, night, question) == questions.answer(theirs, night, question)

  corrections_ignore_words(ours.beats, theirs.beats, night)
}
