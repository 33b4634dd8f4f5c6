// What Nell suggests herself, once the light is off.
import ./beats { Beat, Idea, are_alike }
import ./calendar { Night }
import ./details { Detail, Trouble }

part proofs/ideas

const first_night_for_her_place = 3
const nudging_nights: List<Int> = [6, 10]

// If she has had to correct you twice in one story, she's done with talking for the night.
pub fn has_turned_away(story: [Beat]) -> Bool {
  story.count(beat => beat.reply is :corrects(_)) >= 2
}

// `beats` ends with the whole of this night's story.
pub fn suggestion(trouble: Trouble, night: Night, beats: [Beat], earlier: [Idea]) -> Detail? {
  // She only asks for her own place or for what touches her trouble, and never for anything twice.
  claim if result is some(wish) {
    (wish == her_place(trouble) or wish.speaks_to(trouble))
      and every idea in earlier { idea.detail != wish }
  }

  story = beats.filter(beat => beat.line.night == night)
  if has_turned_away(story) or calendar.day(trouble, night).mood == :hard { return none }

  var thoughts = second_thoughts(trouble, night, beats)
  if night >= first_night_for_her_place { thoughts.insert(0, her_place(trouble)) }
  if nudging_nights.has(night) { thoughts.extend(nudges(trouble)) }
  thoughts.first_where(
    it => is_missing(it, story, trouble) and earlier.all(idea => idea.detail != it)
  )
}

pub table her_place(trouble: Trouble) -> Detail {
  :left_out  => :socks
  :picked_on => :jellies
  :guilty    => :umbrellas
}

// A change that she refused on an earlier night stays with her if it touched her trouble, and comes
// back as her own idea.
fn second_thoughts(trouble: Trouble, night: Night, beats: [Beat]) -> List<Detail> {
  claim every thought in result { thought.speaks_to(trouble) }

  var thoughts = List<Detail>()
  for beat in beats {
    :corrects(correction) = beat.reply else continue
    tried = correction.tried
    if tried.night < night and tried.detail.speaks_to(trouble) { thoughts.push(tried.detail) }
  }

  thoughts
}

// Unasked, she can find the first step toward what she needs, but not the last.
fn nudges(trouble: Trouble) -> List<Detail> {
  Detail.all.filter(it => it.speaks_to(trouble) and not it.answers(trouble))
}

// She doesn't ask for what the story has already, or has gone beyond.
fn is_missing(wish: Detail, story: [Beat], trouble: Trouble) -> Bool {
  not story.any(beat => {
    told = beat.line.detail
    told == wish or (told.part == wish.part and told.answers(trouble))
  })
}
