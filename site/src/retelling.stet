// The story that Nell tells on the last night.
import ./beats { Idea, attachment, hearts_ignore_words }
import ./calendar { Night, her_night }
import ./cast { Cast }
import ./details { Detail, Part, Trouble, part_count }
import ./tale { Tale }

part proofs/retelling

// `asked_back` is a detail that she suggested after you had told it and dropped it.
pub type Source = your_telling | her_idea | asked_back

// One detail of her story, and where and when she got it.
pub data Piece { detail: Detail, source: Source, night: Night }

// No version of that part that you told has more hearts.
spec fn is_favourite(detail: Detail, tale: Tale) -> Bool {
  tale.has_told(detail) and every beat in tale.beats {
    if beat.line.detail.part == detail.part {
      attachment(tale.beats, beat.line.detail) <= attachment(tale.beats, detail)
    }
  }
}

// It's her favourite, or else a bolder idea of hers, and she has suggested nothing bolder still.
spec fn is_her_choice(mine: Detail, tale: Tale) -> Bool {
  is_hers = any idea in tale.ideas { idea.detail == mine }
  (any loved: Detail {
    loved.part == mine.part
      and is_favourite(loved, tale)
      and (mine == loved or (is_hers and mine.boldness > loved.boldness))
  })
    and every idea in tale.ideas {
      if idea.detail.part == mine.part { idea.detail.boldness <= mine.boldness }
    }
}

// The whole rule for a credit. If she ever suggested the detail, it has the night of her
// suggestion, and she asked for it back just if you had told it by then. If she never did, it has
// the night on which you first told it.
spec fn is_rightly_credited(piece: Piece, tale: Tale) -> Bool {
  // On any one night, your story comes before her suggestion.
  had_told = any beat in tale.beats {
    beat.line.detail == piece.detail and beat.line.night <= piece.night
  }

  if any idea in tale.ideas { idea.detail == piece.detail } {
    piece.source == (if had_told { Source.asked_back } else { :her_idea })
      and every idea in tale.ideas {
        if idea.detail == piece.detail { idea.night == piece.night }
      }
  } else {
    piece.source == :your_telling and had_told and every beat in tale.beats {
      if beat.line.detail == piece.detail { beat.line.night >= piece.night }
    }
  }
}

pub fn her_story(tale: Tale) -> List<Piece> {
  require tale.beats.size >= part_count

  // It's a whole story, and all of it comes from your tellings or from what she has suggested.
  claim result.size == part_count
  claim every i, piece in result {
    Int(piece.detail.part) == i
      and (tale.has_told(piece.detail) or tale.has_suggested(piece.detail))
  }

  claim every piece in result { is_her_choice(piece.detail, tale) }
  claim every piece in result { is_rightly_credited(piece, tale) }

  Part.all.map(part => with_credit(tale, her_version(tale, part)))
}

fn with_credit(tale: Tale, detail: Detail) -> Piece {
  proved require tale.has_told(detail) or tale.has_suggested(detail)
  claim result.detail == detail and is_rightly_credited(result, tale)

  first_told = tale.beats.first_where(beat => beat.line.detail == detail)?.line.night
  if tale.ideas.first_where(it => it.detail == detail) is some(idea) {
    was_yours = first_told is some(night) and night <= idea.night
    return Piece {
      detail,
      source: if was_yours { :asked_back } else { :her_idea },
      night: idea.night,
    }
  }

  Piece { detail, source: :your_telling, night: first_told else panic("nobody brought it up") }
}

// The first of her boldest ideas for that part, if it's bolder than this detail.
spec fn emboldened(detail: Detail, ideas: [Idea]) -> Detail {
  last = ideas.last() else return detail
  so_far = emboldened(detail, ideas[..ideas.size - 1])
  if last.detail.part == detail.part and last.detail.boldness > so_far.boldness {
    last.detail
  } else {
    so_far
  }
}

// She heard this detail at that line, and all that she has heard for its part since has fewer
// hearts.
spec fn wins_from(at: Int, detail: Detail, tale: Tale, end: Int) -> Bool {
  0 <= at < tale.beats.size
    and tale.beats[at].line.detail == detail
    and every later in at + 1..end {
      other = tale.beats[later].line.detail
      if other.part == detail.part {
        attachment(tale.beats, other) < attachment(tale.beats, detail)
      }
    }
}

// She tells the version that she loves best, unless she has thought of something bolder herself.
fn her_version(tale: Tale, part: Part) -> Detail {
  require tale.beats.size >= part_count
  claim result.part == part and is_her_choice(result, tale)
  claim result == emboldened(best_loved(tale, part), tale.ideas)

  var chosen = best_loved(tale, part)
  for idea in tale.ideas {
    if idea.detail.part == part and idea.detail.boldness > chosen.boldness { chosen = idea.detail }
  }

  chosen
}

// The told detail that she's most attached to. In a tie, the one that she heard more recently wins.
fn best_loved(tale: Tale, part: Part) -> Detail {
  require tale.beats.size >= part_count
  claim result.part == part and is_favourite(result, tale)
  claim any at in 0..tale.beats.size { wins_from(at, result, tale, tale.beats.size) }

  var best = tale.beats[Int(part)].line.detail
  for at, beat in tale.beats {
    // Of the versions heard so far, this has the most hearts, and was heard last of any that tie.
    invariant any heard in 0..tale.beats.size { wins_from(heard, best, tale, at) }
    invariant every earlier in tale.beats[..at] {
      if earlier.line.detail.part == part {
        attachment(tale.beats, earlier.line.detail) <= attachment(tale.beats, best)
      }
    }

    if beat.line.detail.part != part { continue }
    if attachment(tale.beats, beat.line.detail) >= attachment(tale.beats, best) {
      best = beat.line.detail
    }
  }

  best
}

// How near a lesson in her story came to the thing that she needed from that part.
pub type Progress = neither | first_step | whole_way

pub fn progress(detail: Detail, trouble: Trouble) -> Progress {
  if detail.answers(trouble) { return :whole_way }
  if detail.speaks_to(trouble) { :first_step } else { :neither }
}

// How many of the three things that she needed to hear are in her story.
pub fn needs_met(story: [Piece], trouble: Trouble) -> Int {
  story.count(piece => piece.detail.answers(trouble))
}

// Whether she can say outright what's wrong.
pub fn confides(story: [Piece], trouble: Trouble) -> Bool { needs_met(story, trouble) >= 1 }

pub fn her_cast(tale: Tale) -> Cast {
  Cast.of(her_story(tale).map(piece => piece.detail), tale.names_on(her_night))
}

// After the same decisions, her story has the same details, whatever anyone was called.
pub proof fn her_story_ignores_words(ours: Tale, theirs: Tale) {
  require ours.is_like(theirs) and ours.beats.size >= part_count
  claim every i in 0..part_count { her_story(ours)[i].detail == her_story(theirs)[i].detail }

  prove every detail: Detail {
    attachment(ours.beats, detail) == attachment(theirs.beats, detail)
  } by {
    hearts_ignore_words(ours.beats, theirs.beats, detail)
  }

  prove every part: Part { her_version(ours, part) == her_version(theirs, part) } by {
    favourite_ignores_words(ours, theirs, part)
  }
}
