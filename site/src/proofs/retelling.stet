part of retelling

proof fn favourite_ignores_words(ours: Tale, theirs: Tale, part: Part) {
  require ours.is_like(theirs) and ours.beats.size >= part_count
  require every detail: Detail {
    attachment(ours.beats, detail) == attachment(theirs.beats, detail)
  }

  claim best_loved(ours, part) == best_loved(theirs, part)
}
