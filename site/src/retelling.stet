// The story that Nell tells on the last night.
import ./beats { Idea, Line, attachment, hearts_ignore_words }
import ./calendar { Night, her_night }
import ./cast { Cast }
import ./details { Detail, Part, Trouble, part_count }
import ./tale { Tale }

part proofs/retelling

// `asked_back` is a detail that she suggested after you had told it and dropped it.
pub type Source = your_telling | her_idea | asked_back

// One detail of her story, and where and when she got it.
pub data Piece { detail: Detail, source: Source, night: Night }

spec fn has_real_source(piece: Piece, tale: Tale) -> Bool {
  match piece.source {
    :your_telling => any beat in tale.beats {
      beat.line.detail == piece.detail and beat.line.night == piece.night
    }
    :her_idea | :asked_back => any idea in tale.ideas {
      idea.detail == piece.detail and idea.night == piece.night
    }
  }
}

// No version of that part that you told has more hearts.
spec fn is_favourite(detail: Detail, tale: Tale) -> Bool {
  tale.has_told(detail) and every beat in tale.beats {
    if beat.line.detail.part == detail.part {
      attachment(tale.beats, beat.line.detail) <= attachment(tale.beats, detail)
    }
  }
}

// It's her favourite, or else a bolder idea of hers, and she has suggested nothing bolder still.
spec fn is_her_choice(piece: Piece, tale: Tale) -> Bool {
  mine = piece.detail
  (any loved: Detail {
    loved.part == mine.part
      and is_favourite(loved, tale)
      and (mine == loved or (piece.source != :your_telling and mine.boldness > loved.boldness))
  })
    and every idea in tale.ideas {
      if idea.detail.part == mine.part { idea.detail.boldness <= mine.boldness }
    }
}

spec fn is_first_telling(detail: Detail, night: Night, tale: Tale) -> Bool {
  every beat in tale.beats {
    if beat.line.detail == detail { night <= beat.line.night }
  }
}

// Whoever is credited with a detail brought it up before the other did. On any one night, your
// story comes before her suggestion.
spec fn is_fairly_credited(piece: Piece, tale: Tale) -> Bool {
  had_told = any beat in tale.beats {
    beat.line.detail == piece.detail and beat.line.night <= piece.night
  }

  had_suggested = any idea in tale.ideas {
    idea.detail == piece.detail and idea.night < piece.night
  }

  not had_suggested and (piece.source == :her_idea) != had_told
}

// If she ever suggested it, the credit says so and names that night, whatever you told after it.
spec fn gives_her_her_due(piece: Piece, tale: Tale) -> Bool {
  every idea in tale.ideas {
    if idea.detail == piece.detail { piece.source != :your_telling and piece.night == idea.night }
  }
}

pub fn her_story(tale: Tale) -> List<Piece> {
  require tale.beats.size >= part_count

  // It's a whole story, and all of it comes from your tellings or from what she has suggested.
  claim result.size == part_count
  claim every i, piece in result { Int(piece.detail.part) == i and has_real_source(piece, tale) }
  claim every piece in result { is_her_choice(piece, tale) }
  claim every piece in result { is_fairly_credited(piece, tale) }
  claim every piece in result { gives_her_her_due(piece, tale) }

  // The page says "You first told this" of the night.
  claim every piece in result {
    if piece.source == :your_telling { is_first_telling(piece.detail, piece.night, tale) }
  }

  Part.all.map(part => piece_for(tale, part))
}

// The first of her boldest ideas for that part, if it's bolder than this detail.
spec fn emboldened(detail: Detail, ideas: [Idea]) -> Detail {
  last = ideas.last() else return detail
  so_far = emboldened(detail, ideas[..ideas.size - 1])
  if last.detail.part == detail.part and last.detail.boldness > so_far.boldness {
    last.detail
  } else {
    so_far
  }
}

// She heard this detail at that line, and all that she has heard for its part since has fewer
// hearts.
spec fn wins_from(at: Int, detail: Detail, tale: Tale, end: Int) -> Bool {
  0 <= at < tale.beats.size
    and tale.beats[at].line.detail == detail
    and every later in at + 1..end {
      other = tale.beats[later].line.detail
      if other.part == detail.part {
        attachment(tale.beats, other) < attachment(tale.beats, detail)
      }
    }
}

// She tells the version that she loves best, unless she has thought of something bolder herself.
fn piece_for(tale: Tale, part: Part) -> Piece {
  require tale.beats.size >= part_count
  claim result.detail.part == part and has_real_source(result, tale) and is_her_choice(result, tale)
  claim if result.source == :your_telling { is_first_telling(result.detail, result.night, tale) }
  claim is_fairly_credited(result, tale) and gives_her_her_due(result, tale)
  claim result.detail == emboldened(best_loved(tale, part).detail, tale.ideas)

  line = best_loved(tale, part)
  var piece = Piece { detail: line.detail, source: :your_telling, night: line.night }
  for idea in tale.ideas {
    if idea.detail.part != part { continue }
    is_bolder = idea.detail.boldness > piece.detail.boldness
    if is_bolder or idea.detail == piece.detail {
      piece = Piece { detail: idea.detail, source: source_of(idea, tale), night: idea.night }
    }
  }

  piece
}

fn source_of(idea: Idea, tale: Tale) -> Source {
  was_yours =
    tale.beats.any(beat => beat.line.detail == idea.detail and beat.line.night <= idea.night)
  if was_yours { :asked_back } else { :her_idea }
}

// Returns the first telling of the detail that she's most attached to. In a tie, the detail that
// she has heard more recently wins.
fn best_loved(tale: Tale, part: Part) -> Line {
  require tale.beats.size >= part_count
  claim result.detail.part == part and any beat in tale.beats { beat.line == result }
  claim is_favourite(result.detail, tale) and is_first_telling(result.detail, result.night, tale)
  claim any at in 0..tale.beats.size { wins_from(at, result.detail, tale, tale.beats.size) }

  var best = tale.beats[Int(part)].line
  for at, beat in tale.beats {
    invariant any heard in 0..tale.beats.size { wins_from(heard, best.detail, tale, at) }
    invariant every earlier in tale.beats[..at] {
      if earlier.line.detail.part == part {
        attachment(tale.beats, earlier.line.detail) <= attachment(tale.beats, best.detail)
      }
    }

    if beat.line.detail.part != part { continue }
    if attachment(tale.beats, beat.line.detail) >= attachment(tale.beats, best.detail) {
      best = beat.line
    }
  }

  tale.beats.first_where(beat => beat.line.detail == best.detail)?.line else best
}

// How near a lesson in her story came to the thing that she needed from that part.
pub type Progress = neither | first_step | whole_way

pub fn progress(detail: Detail, trouble: Trouble) -> Progress {
  if detail.answers(trouble) { return :whole_way }
  if detail.speaks_to(trouble) { :first_step } else { :neither }
}

// How many of the three things that she needed to hear are in her story.
pub fn needs_met(story: [Piece], trouble: Trouble) -> Int {
  story.count(piece => piece.detail.answers(trouble))
}

// Whether she can say outright what's wrong.
pub fn confides(story: [Piece], trouble: Trouble) -> Bool { needs_met(story, trouble) >= 1 }

pub fn her_cast(tale: Tale) -> Cast {
  Cast.of(her_story(tale).map(piece => piece.detail), tale.names_on(her_night))
}

// After the same decisions, her story has the same details, whatever anyone was called.
pub proof fn her_story_ignores_words(ours: Tale, theirs: Tale) {
  require ours.is_like(theirs) and ours.beats.size >= part_count
  claim every i in 0..part_count { her_story(ours)[i].detail == her_story(theirs)[i].detail }

  prove every detail: Detail {
    attachment(ours.beats, detail) == attachment(theirs.beats, detail)
  } by {
    hearts_ignore_words(ours.beats, theirs.beats, detail)
  }

  prove every part: Part {
    piece_for(ours, part).detail == piece_for(theirs, part).detail
  } by {
    favourite_ignores_words(ours, theirs, part)
  }
}
