// What holds of a whole game, whatever moves its save has.
part of game

// Whether the game once stood at lights out with this as that night's idea, which the page shows.
spec fn was_shown(idea: Idea, trouble: Trouble, moves: [Move]) -> Bool {
  any count in 0..=moves.size { replayed(trouble, moves[..count]).is_showing(idea) }
}

// By the time that she tells her story, she has said each of her ideas aloud.
pub proof fn ideas_are_shown_first(trouble: Trouble, moves: List<Move>) {
  spec game = replayed(trouble, moves)
  claim if game.stage is :listening(_) | :talking | :morning {
    every idea in game.tale.ideas { was_shown(idea, trouble, moves) }
  }

  shown_by_lights_out(trouble, moves)
}

// A game records no question that isn't among the player's moves.
pub proof fn questions_were_really_asked(trouble: Trouble, moves: [Move]) {
  claim every exchange in replayed(trouble, moves).tale.exchanges {
    moves.has(:ask(exchange.question))
  }

  if moves.size > 0 {
    questions_were_really_asked(trouble, moves[..moves.size - 1])
  }
}

spec fn Game.is_like(self, other: Game) -> Bool {
  @stage == other.stage and @tale.is_like(other.tale)
}

// To a proof, a move that panics looks like one that's refused, so these two rule that out.
spec fn Game.gets_through(self, move: Move) -> Bool {
  @can_make(move) == (@after(move) is not none)
}

spec fn plays_through(trouble: Trouble, moves: [Move]) -> Bool {
  last = moves.last() else return true
  earlier = moves[..moves.size - 1]
  plays_through(trouble, earlier) and replayed(trouble, earlier).gets_through(last)
}

// With its names or without them, a game has the same changes accepted and stopped, the same ideas
// and the same answers.
pub proof fn names_change_no_decision(trouble: Trouble, moves: [Move]) {
  require plays_through(trouble, moves)
    and plays_through(trouble, moves.filter(move => move is not :name(_, _)))
  claim replayed(trouble, moves)
    .is_like(replayed(trouble, moves.filter(move => move is not :name(_, _))))

  if moves.last() is some(last) {
    earlier = moves[..moves.size - 1]
    names_change_no_decision(trouble, earlier)
    ours = replayed(trouble, earlier)
    theirs = replayed(trouble, earlier.filter(move => move is not :name(_, _)))
    if last is not :name(_, _) { moves_ignore_words(ours, theirs, last) }
  }
}

// However a game goes on, all that was said at an earlier point of it still stands.
pub proof fn later_moves_only_add(trouble: Trouble, moves: List<Move>, count: Size) {
  require count <= moves.size
  claim replayed(trouble, moves).tale.continues(replayed(trouble, moves[..count]).tale)
}
