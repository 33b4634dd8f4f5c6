// The record of what's been said at bedtime, and what it has done to Nell's attachments.
import ./calendar { Night }
import ./details { Detail, Part }
import ./temper { Change, Hearts, max_hearts }

part proofs/beats

// One sentence of the story, in the very words that you used.
pub data Line { night: Night, detail: Detail, words: Text }

// You began to say `tried`, and she stopped you by quoting an earlier line.
pub data Correction { change: Change, tried: Line, quote: Line }

// She just listens when nothing has changed, and all through the first night.
pub type Reply = listens | accepts(Change) | corrects(Correction)

// One part of one night's story. After a correction, `line` is the version that you went back to.
pub data Beat { line: Line, reply: Reply }

// Something that she suggested herself, after that night's story.
pub data Idea { night: Night, detail: Detail }

// The two are the same apart from their words, and so apart from which night she quotes.
pub spec fn Beat.is_like(self, other: Beat) -> Bool {
  @line.night == other.line.night and @line.detail == other.line.detail and match @reply {
    :corrects(mine) => other.reply is :corrects(theirs)
      and mine.change == theirs.change
      and mine.tried.night == theirs.tried.night
      and mine.tried.detail == theirs.tried.detail
    else => @reply == other.reply
  }
}

pub spec fn are_alike(ours: [Beat], theirs: [Beat]) -> Bool {
  ours.size == theirs.size and every i in 0..ours.size { ours[i].is_like(theirs[i]) }
}

// An idea of her own takes root at once.
const hearts_for_her_idea = 3

// The numbers as README.md gives them. Saved games are replayed, so they rest on these.
spec fn at_first(part: Part) -> Int {
  match part {
    :companion => 3
    :danger => 2
    else => 1
  }
}

spec fn limit(part: Part) -> Int {
  match part {
    :place => 2
    :reason | :ending => 3
    else => 4
  }
}

// What one line does to the hearts that she had for a detail.
spec fn hearts_after(had: Int, beat: Beat, detail: Detail) -> Int {
  if beat.line.detail.part != detail.part { return had }
  if beat.line.detail != detail { return max(had - 1, 0) }
  is_hers = beat.reply is :accepts(change) and change.step == :her_idea
  least = if is_hers { 3 } else { at_first(detail.part) }
  min(max(had + 1, least), limit(detail.part)) + (if beat.reply is :corrects(_) { 1 } else { 0 })
}

spec fn hearts_from(beats: [Beat], detail: Detail) -> Int {
  last = beats.last() else return 0
  hearts_after(hearts_from(beats[..beats.size - 1], detail), last, detail)
}

// A detail gains a heart each night that it's told, and loses one each night that it's left out.
pub fn attachment(beats: [Beat], detail: Detail) -> Hearts {
  claim result == hearts_from(beats, detail)

  // She can't love what she hasn't heard, and she has some love for what she heard last.
  claim if result > 0 {
    any beat in beats { beat.line.detail == detail }
  }

  claim if beats.last_where(beat => beat.line.detail.part == detail.part)?.line.detail == detail {
    result > 0
  }

  var hearts: Hearts = 0
  for beat in beats {
    if beat.line.detail == detail {
      hearts = after_hearing(beat, hearts)
    } else if beat.line.detail.part == detail.part {
      hearts = max(hearts - 1, 0)
    }
  }

  hearts
}

fn after_hearing(beat: Beat, hearts: Hearts) -> Hearts {
  part = beat.line.detail.part
  grown = (hearts + 1).clamp(part.first_hearts, part.most_hearts)
  match beat.reply {
    // Having had to defend it, she holds it tighter. Over the limit, that lasts only a night.
    :corrects(_) => min(grown + 1, max_hearts)
    :accepts(change) if change.step == :her_idea =>
      max(grown, min(hearts_for_her_idea, part.most_hearts))
    else => grown
  }
}
