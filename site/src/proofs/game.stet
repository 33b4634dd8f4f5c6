part of game

proof fn shown_by_lights_out(trouble: Trouble, moves: [Move]) {
  spec game = replayed(trouble, moves)
  claim every idea in game.tale.ideas {
    if game.has_aired(idea) { was_shown(idea, trouble, moves) }
  }

  if moves.size > 0 {
    earlier = moves[..moves.size - 1]
    shown_by_lights_out(trouble, earlier)
    prove every idea in game.tale.ideas {
      if game.has_aired(idea) { was_shown(idea, trouble, moves) }
    } by {
      if game.is_showing(idea) {
        prove replayed(trouble, moves[..moves.size]).is_showing(idea)
      } else {
        prove replayed(trouble, earlier).has_aired(idea)
        prove was_shown(idea, trouble, earlier)
        stays_shown(idea, trouble, moves)
      }
    }
  }
}

proof fn stays_shown(idea: Idea, trouble: Trouble, moves: [Move]) {
  require moves.size > 0 and was_shown(idea, trouble, moves[..moves.size - 1])
  claim was_shown(idea, trouble, moves)
}
