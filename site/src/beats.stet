// The record of what's been said at bedtime, and what it has done to Nell's attachments.
import ./calendar { Night }
import ./details { Detail }
import ./temper { Change, Hearts, max_hearts }

// One sentence of the story, in the very words that you used.
pub data Line { night: Night, detail: Detail, words: Text }

// You began to say `tried`, and she stopped you by quoting an earlier line.
pub data Correction { change: Change, tried: Line, quote: Line }

// She just listens when nothing has changed, and all through the first night.
pub type Reply = listens | accepts(Change) | corrects(Correction)

// One part of one night's story. After a correction, `line` is the version that you went back to.
pub data Beat { line: Line, reply: Reply }

// Something that she suggested herself, after that night's story.
pub data Idea { night: Night, detail: Detail }

// An idea of her own takes root at once.
const hearts_for_her_idea = 3

// A detail gains a heart each night that it's told, and loses one each night that it's left out.
pub fn attachment(beats: [Beat], detail: Detail) -> Hearts {
  var hearts: Hearts = 0
  for beat in beats {
    if beat.line.detail == detail {
      hearts = after_hearing(beat, hearts)
    } else if beat.line.detail.part == detail.part {
      hearts = max(hearts - 1, 0)
    }
  }

  hearts
}

fn after_hearing(beat: Beat, hearts: Hearts) -> Hearts {
  part = beat.line.detail.part
  grown = (hearts + 1).clamp(part.first_hearts, part.most_hearts)
  match beat.reply {
    // Having had to defend it, she holds it tighter for a night.
    :corrects(_) => min(grown + 1, max_hearts)
    :accepts(change) if change.step == :her_idea =>
      max(grown, min(hearts_for_her_idea, part.most_hearts))
    else => grown
  }
}
