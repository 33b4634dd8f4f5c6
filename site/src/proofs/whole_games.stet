part of game

proof fn shown_by_lights_out(trouble: Trouble, moves: [Move]) {
  spec game = replayed(trouble, moves)
  claim every idea in game.tale.ideas {
    if game.has_aired(idea) { was_shown(idea, trouble, moves) }
  }

  if moves.size > 0 {
    earlier = moves[..moves.size - 1]
    shown_by_lights_out(trouble, earlier)
    prove every idea in game.tale.ideas {
      if game.has_aired(idea) { was_shown(idea, trouble, moves) }
    } by {
      if game.is_showing(idea) {
        // It's being shown at this very moment.
        prove replayed(trouble, moves[..moves.size]).is_showing(idea)
      } else {
        prove replayed(trouble, earlier).has_aired(idea)
        stays_shown(idea, trouble, moves)
      }
    }
  }
}

proof fn stays_shown(idea: Idea, trouble: Trouble, moves: [Move]) {
  require moves.size > 0 and was_shown(idea, trouble, moves[..moves.size - 1])
  claim was_shown(idea, trouble, moves)
}

proof fn moves_ignore_words(ours: Game, theirs: Game, move: Move) {
  require ours.is_like(theirs) and move is not :name(_, _)
  require ours.gets_through(move) and theirs.gets_through(move)
  claim (ours.after(move) else ours).is_like(theirs.after(move) else theirs)

  match move {
    :tell(detail) => telling_ignores_words(ours, theirs, detail)
    :tell_the_rest => the_rest_ignores_words(ours, theirs)
    :ask(question) => questions_ignore_words(ours, theirs, question)
    else => {}
  }
}

proof fn telling_ignores_words(ours: Game, theirs: Game, detail: Detail) {
  require ours.is_like(theirs)
  require ours.gets_through(:tell(detail)) and theirs.gets_through(:tell(detail))
  claim (ours.after(:tell(detail)) else ours).is_like(theirs.after(:tell(detail)) else theirs)

  tale.offers_ignore_words(ours.tale, theirs.tale, detail)
  if ours.after(:tell(detail)) is some(a) and theirs.after(:tell(detail)) is some(b) {
    tale.replies_ignore_words(ours.tale, theirs.tale, detail)
    prove beats.are_alike(a.tale.beats, b.tale.beats)
    ideas.suggestion_ignores_words(
      a.tale.trouble,
      ours.tale.next_night(),
      a.tale.beats,
      b.tale.beats,
      ours.tale.ideas,
    )
    prove a.tale.ideas == b.tale.ideas
    prove a.stage == b.stage
  }
}

proof fn the_rest_ignores_words(ours: Game, theirs: Game) {
  require ours.is_like(theirs)
  require ours.gets_through(:tell_the_rest) and theirs.gets_through(:tell_the_rest)
  claim (ours.after(:tell_the_rest) else ours).is_like(theirs.after(:tell_the_rest) else theirs)

  if ours.after(:tell_the_rest) is some(a) and theirs.after(:tell_the_rest) is some(b) {
    ideas.suggestion_ignores_words(
      a.tale.trouble,
      ours.tale.next_night(),
      a.tale.beats,
      b.tale.beats,
      ours.tale.ideas,
    )
  }
}

proof fn questions_ignore_words(ours: Game, theirs: Game, question: Question) {
  require ours.is_like(theirs)
  claim (ours.after(:ask(question)) else ours).is_like(theirs.after(:ask(question)) else theirs)

  if ours.stage == :lights_out {
    tale.asking_ignores_words(ours.tale, theirs.tale, ours.tale.beats.size / part_count, question)
  }
}
