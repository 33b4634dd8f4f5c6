// How Nell decides whether to let a change into the story. Nothing here is left to chance.
import ./details { Part }

pub const max_hearts = 5

// How attached she is to a detail.
pub type Hearts = Int where 0 <= it <= max_hearts

// `room` is how much she can put up with after such a day.
pub table Mood | title: Str        | room: Int {
  hard         | "A hard day"      | 2
  ordinary     | "An ordinary day" | 4
  good         | "A good day"      | 5
}

// What happened today may have left her curious about one part of the story, or needing it to stay
// just as it is.
pub type Focus = nothing | wonders(Part) | clings(Part)

pub data Day { mood: Mood, focus: Focus }

pub table Step | strain: Int {
  her_idea     | 0
  small        | 1
  big          | 3
}

// Everything that she weighs when you change a detail.
pub data Change {
  part: Part,
  // Her attachment to the detail that would be lost.
  hearts: Hearts,
  step: Step,
  // How many other changes you've tried tonight.
  tried_before: Int,
} where 0 <= tried_before <= 6

pub fn Day.room_for(self, part: Part) -> Int {
  match @focus {
    :wonders(focus) if focus == part => @mood.room + 2
    :clings(focus) if focus == part => @mood.room - 2
    else => @mood.room
  }
}

// The numbers as README.md gives them. Saved games are replayed, so they rest on these.
spec fn strain(change: Change) -> Int {
  leap = match change.step {
    :her_idea => 0
    :small => 1
    :big => 3
  }

  change.hearts + leap + 2 * change.tried_before
}

spec fn room(day: Day, part: Part) -> Int {
  usual = match day.mood {
    :hard => 2
    :ordinary => 4
    :good => 5
  }

  curiosity = if day.focus == :wonders(part) { 2 } else { 0 }
  clinging = if day.focus == :clings(part) { 2 } else { 0 }
  usual + curiosity - clinging
}

pub fn accepts(change: Change, day: Day) -> Bool {
  claim result == (strain(change) <= room(day, change.part))

  change.hearts + change.step.strain + 2 * change.tried_before <= day.room_for(change.part)
}

// Loving a detail more never makes her readier to give it up.
pub proof fn attachment_only_holds_her_back(change: Change, fewer: Hearts, day: Day) {
  claim if fewer <= change.hearts and accepts(change, day) {
    accepts(Change { ..change, hearts: fewer }, day)
  }
}

// What she'd accept after a hard day she'd accept after an ordinary one, and so on up.
pub proof fn a_better_day_only_helps(change: Change, focus: Focus) {
  spec after_hard = accepts(change, Day { mood: :hard, focus })
  spec after_ordinary = accepts(change, Day { mood: :ordinary, focus })
  claim if after_hard { after_ordinary }
  claim if after_ordinary { accepts(change, Day { mood: :good, focus }) }
}

// However you go about it, you can't take what she loves most from her at the end of a hard day.
pub proof fn a_hard_day_keeps_her_comfort(change: Change, day: Day) {
  claim if day.mood == :hard and change.hearts >= 4 and change.step != :her_idea {
    not accepts(change, day)
  }
}

// Nor is she a wall. After a good day she'll take one small change to anything, unless she's
// clinging to it or has just had to defend it.
pub proof fn a_good_day_has_room(change: Change, day: Day) {
  spec is_gentle = change.step != :big and change.tried_before == 0
  spec is_loose = change.hearts < max_hearts and day.focus != :clings(change.part)
  claim if day.mood == :good and is_gentle and is_loose { accepts(change, day) }
}
