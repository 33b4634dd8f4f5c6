// Which details are on the bedroom wall.
import ./details { Detail }
import ./game { Game }
import ./retelling

// Last night's chalk is `faint` until you draw over it. She has just stopped you at a `refused`
// one.
pub type Finish = fresh | faint | refused

pub data Mark { key detail: Detail, finish: Finish }

pub fn fresh(details: [Detail]) -> List<Mark> {
  details.map(detail => Mark { detail, finish: :fresh })
}

// There's at most one mark for each part, and they're in the story's order.
pub fn marks(game: Game) -> List<Mark> {
  match game.stage {
    :listening(count) => fresh(retelling.her_story(game.tale)[..count].map(it => it.detail))
    :talking | :morning => fresh(retelling.her_story(game.tale).map(it => it.detail))
    else => your_marks(game)
  }
}

fn your_marks(game: Game) -> List<Mark> {
  var drawn = fresh(game.tonight().map(beat => beat.line.detail))
  if game.interruption() is some(correction) {
    drawn[drawn.size - 1] = Mark { detail: correction.tried.detail, finish: :refused }
  }

  if game.night() == 1 { return drawn }
  left_over = game.tale.beats_of(game.night() - 1)[drawn.size..].map(it => it.line.detail)
  drawn + left_over.map(detail => Mark { detail, finish: :faint })
}
