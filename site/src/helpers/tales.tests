// Stories and ways of telling them, for the other tests to share.
import ../details { Detail, Trouble }
import ../tale { Tale }

pub const opening: List<Detail> = [:fox, :sea, :dragon, :wicked, :hide, :dream]

// Tells one night's story like last time, apart from these changes.
pub fn tell_night(edit tale: Tale, changes: [Detail]) {
  for usual in opening {
    like_last_time = tale.last_time()?.detail else usual
    expect tale.tell(changes.first_where(it => it.part == usual.part) else like_last_time)
  }
}

// A tale in which the opening story has been told, unchanged, for this many nights.
pub fn settled(trouble: Trouble, nights: Int) -> Tale {
  var tale = Tale(trouble)
  for _ in 0..nights { tell_night(edit tale, []) }
  tale
}

pub fn story_of(tale: Tale, night: Int) -> List<Detail> {
  tale.beats_of(night).map(beat => beat.line.detail)
}
