part of beats

pub proof fn hearts_ignore_words(ours: [Beat], theirs: [Beat], detail: Detail) {
  require are_alike(ours, theirs)
  claim hearts_from(ours, detail) == hearts_from(theirs, detail)

  if ours.size > 0 {
    hearts_ignore_words(ours[..ours.size - 1], theirs[..theirs.size - 1], detail)
  }
}
