part of ideas

proof fn thoughts_ignore_words(trouble: Trouble, night: Night, ours: [Beat], theirs: [Beat]) {
  require are_alike(ours, theirs)
  claim second_thoughts(trouble, night, ours) == second_thoughts(trouble, night, theirs)
}

proof fn stories_are_alike(night: Night, ours: [Beat], theirs: [Beat]) {
  require are_alike(ours, theirs)
  claim are_alike(
    ours.filter(beat => beat.line.night == night),
    theirs.filter(beat => beat.line.night == night),
  )

  if ours.size > 0 {
    stories_are_alike(night, ours[..ours.size - 1], theirs[..theirs.size - 1])
  }
}

proof fn turning_away_ignores_words(ours: [Beat], theirs: [Beat]) {
  require are_alike(ours, theirs)
  claim ours.count(beat => beat.reply is :corrects(_))
    == theirs.count(beat => beat.reply is :corrects(_))
}

proof fn missing_ignores_words(wish: Detail, trouble: Trouble, ours: [Beat], theirs: [Beat]) {
  require are_alike(ours, theirs)
  claim is_missing(wish, ours, trouble) == is_missing(wish, theirs, trouble)
}

pub proof fn suggestion_ignores_words(
  trouble: Trouble,
  night: Night,
  ours: [Beat],
  theirs: [Beat],
  earlier: [Idea],
) {
  require are_alike(ours, theirs)
  claim suggestion(trouble, night, ours, earlier) == suggestion(trouble, night, theirs, earlier)

  our_story = ours.filter(beat => beat.line.night == night)
  their_story = theirs.filter(beat => beat.line.night == night)
  stories_are_alike(night, ours, theirs)
  turning_away_ignores_words(our_story, their_story)
  thoughts_ignore_words(trouble, night, ours, theirs)
  prove every wish: Detail {
    is_missing(wish, our_story, trouble) == is_missing(wish, their_story, trouble)
  } by {
    missing_ignores_words(wish, trouble, our_story, their_story)
  }
}
