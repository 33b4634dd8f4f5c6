// Which details are on the bedroom wall.
import ./details { Detail, part_count }
import ./game { Game }
import ./retelling
import ./tale { Tale }

// Last night's chalk is `faint` until you draw over it. She has just stopped you at a `refused`
// one.
pub type Finish = fresh | faint | refused

// The words that a drawing goes by. Your line for a detail has more in it than her suggestion.
pub type Origin = your_line | her_idea

pub data Mark { key detail: Detail, drawn_from: Origin, finish: Finish }

pub fn yours(details: [Detail], finish: Finish = :fresh) -> List<Mark> {
  details.map(detail => Mark { detail, drawn_from: :your_line, finish })
}

// It goes by your line just if you've told it, and otherwise by a suggestion that she really made.
spec fn follows_what_was_said(mark: Mark, tale: Tale) -> Bool {
  was_told = any beat in tale.beats { beat.line.detail == mark.detail }
  was_suggested = any idea in tale.ideas { idea.detail == mark.detail }
  if mark.drawn_from == :your_line { was_told } else { was_suggested and not was_told }
}

// Her whole story. Like her words, it depends on what she has heard and not on who gets the credit.
pub fn hers(tale: Tale) -> List<Mark> {
  require tale.beats.size >= part_count
  claim result.size == part_count
  claim every i, mark in result { mark.detail == retelling.her_story(tale)[i].detail }
  claim every mark in result { follows_what_was_said(mark, tale) }

  retelling.her_story(tale).map(piece => {
    drawn_from = if tale.has_told(piece.detail) { Origin.your_line } else { :her_idea }
    Mark { detail: piece.detail, drawn_from, finish: :fresh }
  })
}

// There's at most one mark for each part, and they're in the story's order.
pub fn marks(game: Game) -> List<Mark> {
  claim every mark in result {
    if game.stage is :listening(_) | :talking | :morning {
      follows_what_was_said(mark, game.tale)
    } else {
      mark.drawn_from == :your_line
    }
  }

  if game.is_her_night() { hers(game.tale)[..game.parts_retold()] } else { your_marks(game) }
}

fn your_marks(game: Game) -> List<Mark> {
  var drawn = yours(game.tonight().map(beat => beat.line.detail))
  if game.interruption() is some(correction) {
    drawn[drawn.size - 1] = Mark {
      detail: correction.tried.detail,
      drawn_from: :your_line,
      finish: :refused,
    }
  }

  if game.night() == 1 { return drawn }
  left_over = game.tale.beats_of(game.night() - 1)[drawn.size..].map(it => it.line.detail)
  drawn + yours(left_over, finish: :faint)
}
