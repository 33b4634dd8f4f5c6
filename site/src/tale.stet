// The story as it has been told so far. Only this file can add to it.
import unicode

import ./beats { Beat, Correction, Idea, Line, Reply, are_alike, attachment, hearts_ignore_words }
import ./calendar { Night, her_night, your_nights }
import ./cast { Cast, Monster, has_characters }
import ./details { Detail, Part, Trouble, is_small_change, part_count }
import ./ideas
import ./names { Animal, Names, is_allowed }
import ./people { stand_in }
import ./questions { Exchange, Question }
import ./script/nell
import ./script/parent
import ./temper { Change, Step }

part proofs/tale

pub const all_beats = your_nights * part_count

// The boldest details don't occur to you until you've been listening to her for most of a week.
pub const first_bold_night = 7

// What the animals are called from the first line of that night on.
pub data Naming { night: Night, names: Names }

pub type Tale {
  pub readonly trouble: Trouble,
  pub readonly beats: List<Beat>,
  pub readonly ideas: List<Idea>,
  pub readonly exchanges: List<Exchange>,
  pub readonly namings: List<Naming>,
} where beats.size <= all_beats
  // Every night has each of the parts once, in order.
  claim every i, beat in @beats {
    beat.line.night == i / part_count + 1 and Int(beat.line.detail.part) == i % part_count
  }
  // A correction quotes a line that you really told on an earlier night, word for word, and it's
  // the detail that you then went back to.
  claim every i, beat in @beats {
    if beat.reply is :corrects(correction) {
      (any j in 0..i { @beats[j].line == correction.quote })
        and correction.quote.night < beat.line.night
        and correction.quote.detail == beat.line.detail
    }
  }
  // What she quotes is how that part went last night, and not some version that's been dropped.
  claim every i in part_count..@beats.size {
    if @beats[i].reply is :corrects(correction) {
      correction.quote.words == @beats[i - part_count].line.words
    }
  }
  // The story never changes unless she accepts the change.
  claim every i in part_count..@beats.size {
    (@beats[i].line.detail != @beats[i - part_count].line.detail)
      == (@beats[i].reply is :accepts(_))
  }
  // Each line is in the script's words for its detail, and names that night's own characters, as
  // they were called that night.
  claim every i, beat in @beats {
    beat.line.words == words_at(@beats, i, beat.line.detail, names_by(@namings, beat.line.night))
  }
  // So is the line that she stopped, which was another way to tell that same part.
  claim every i, beat in @beats {
    if beat.reply is :corrects(correction) {
      correction.tried.words
          == words_at(@beats, i, correction.tried.detail, names_by(@namings, beat.line.night))
        and correction.tried.night == beat.line.night
        and correction.tried.detail.part == beat.line.detail.part
        and correction.tried.detail != beat.line.detail
    }
  }
  // She has at most one idea a night, once that night's story is whole, and she has words for it.
  claim every i in 1..@ideas.size { @ideas[i - 1].night < @ideas[i].night }
  claim every idea in @ideas {
    idea.night * part_count <= @beats.size and nell.can_suggest.has(idea.detail)
  }
  // Each is her own place or touches her trouble, and none comes twice.
  claim every i, idea in @ideas {
    (idea.detail == ideas.her_place(@trouble) or idea.detail.speaks_to(@trouble))
      and every j in 0..i { @ideas[j].detail != idea.detail }
  }
  // There's at most one question a night, after its story, and none on the night after a no.
  claim every i, exchange in @exchanges {
    exchange.night <= 12 and exchange.night * part_count <= @beats.size and every j in 0..i {
      @exchanges[j].night + (if @exchanges[j].answer == :no { 1 } else { 0 }) < exchange.night
    }
  }
  // She says yes just to a right guess, and no just to a wrong one.
  claim every exchange in @exchanges {
    match exchange.question {
      :guess(character, person) => exchange.answer
        == if person == stand_in(@trouble, character) { :yes } else { :no }
      :opinion(_) => exchange.answer is not :yes | :no
    }
  }
  // What she suggests when asked is that night's idea, and she only reminds you of a real one.
  claim every exchange in @exchanges {
    match exchange.answer {
      :suggests(detail) => @ideas.has(Idea { night: exchange.night, detail })
      :reminds(idea) => @ideas.has(idea) and idea.night < exchange.night
      else => true
    }
  }
  // Nothing that's been said is ever altered or taken back.
  claim every method { @continues(old self) }

pub spec fn Tale.continues(self, earlier: Tale) -> Bool {
  @trouble == earlier.trouble
    and @beats.starts_with(earlier.beats)
    and @ideas.starts_with(earlier.ideas)
    and @exchanges.starts_with(earlier.exchanges)
    and @namings.starts_with(earlier.namings)
}

// She has made the same decisions in both, whatever the words and the names were.
pub spec fn Tale.is_like(self, other: Tale) -> Bool {
  @trouble == other.trouble
    and are_alike(@beats, other.beats)
    and @ideas == other.ideas
    and @exchanges == other.exchanges
}

// A story's opening brings in its companion, its place and its danger. Only the lines after those
// have blanks for the characters.
const opening_lines = Int(Part.danger) + 1

// The words for a detail that's told as line `i`.
spec fn words_at(beats: [Beat], i: Int, detail: Detail, names: Names) -> Str? {
  start = i - i % part_count
  if i - start < opening_lines { return names.fill(parent.line(detail)) }
  companion = try Animal.from_detail(beats[start].line.detail)
  danger = try Monster.from_detail(beats[start + Int(Part.danger)].line.detail)
  Cast { companion, danger, names }.fill(parent.line(detail))
}

pub fn Tale.new(trouble: Trouble) -> Tale {
  Tale { trouble, beats: [], ideas: [], exchanges: [], namings: [] }
}

pub fn Tale.is_finished(self) -> Bool { @beats.size == all_beats }

// How far you've got: this many whole stories, and this many lines into the next.
pub fn Tale.stories_told(self) -> Int { @beats.size / part_count }
fn Tale.lines_into_story(self) -> Int { @beats.size % part_count }

// This holds before the first story too, and after the last.
pub fn Tale.is_between_stories(self) -> Bool { @lines_into_story() == 0 }

// The night and the part that the next line will belong to.
pub fn Tale.next_night(self) -> Night { @stories_told() + 1 }
pub fn Tale.next_part(self) -> Part { Part.all[@lines_into_story()] }

pub fn Tale.beats_of(self, night: Night) -> List<Beat> {
  @beats.filter(beat => beat.line.night == night)
}

// How the next part went last night.
pub fn Tale.last_time(self) -> Line? {
  if @beats.size < part_count { none } else { @beats[@beats.size - part_count].line }
}

// The characters as they stood when that night's story ended, or as they stand so far.
pub fn Tale.cast_on(self, night: Int) -> Cast {
  Cast.of(
    @beats.filter(beat => beat.line.night <= night).map(beat => beat.line.detail),
    @names_on(night),
  )
}

pub fn Tale.names_on(self, night: Int) -> Names { names_by(@namings, night) }

fn names_by(namings: [Naming], night: Int) -> Names {
  namings.last_where(naming => naming.night <= night)?.names else Names()
}

// A line that she stopped doesn't count.
pub fn Tale.has_told(self, detail: Detail) -> Bool {
  @beats.any(beat => beat.line.detail == detail)
}

pub fn Tale.has_suggested(self, detail: Detail) -> Bool {
  @ideas.any(idea => idea.detail == detail)
}

// Whether you can tell this detail next. You can only see one step of boldness past where the
// story is, but you can always take up an idea of hers.
pub fn Tale.is_offered(self, detail: Detail) -> Bool {
  // You're never left with nothing to say, and can always tell it like last time.
  claim if not @is_finished() and detail.part == @next_part() {
    if detail.boldness == 0 or @last_time()?.detail == detail { result }
  }

  if @is_finished() or detail.part != @next_part() { return false }
  last = @last_time() else return detail.boldness == 0
  if detail.boldness == 0 or detail == last.detail or @has_suggested(detail) { return true }
  if detail.theme is none { return false }
  detail.boldness == 1 or (last.detail.boldness > 0 and @next_night() >= first_bold_night)
}

pub fn Tale.step(self, from: Detail, to: Detail) -> Step {
  // A change is her idea just if she has suggested the detail that it's to.
  claim (result == :her_idea) == any idea in @ideas { idea.detail == to }
  claim if result != :her_idea { (result == :small) == is_small_change(from, to) }

  if @has_suggested(to) { :her_idea } else if is_small_change(from, to) { :small } else { :big }
}

// How many changes you've tried so far in the story that's being told.
fn Tale.changes_tried(self) -> Int {
  // One that she stopped counts as much as one that she accepted, and no other night's counts.
  claim result == @beats.count(beat => {
    beat.line.night == @next_night() and beat.reply is :accepts(_) | :corrects(_)
  })

  @beats[@beats.size - @lines_into_story()..].count(beat => beat.reply is not :listens)
}

pub fn Tale.weigh(self, from: Detail, to: Detail) -> Change {
  claim result.part == from.part and result.hearts == attachment(@beats, from)
  claim result.step == @step(from, to) and result.tried_before == @changes_tried()

  hearts = attachment(@beats, from)
  Change { part: from.part, hearts, step: @step(from, to), tried_before: @changes_tried() }
}

// What she suggests unasked after that night's story, if these were her earlier ideas.
pub spec fn Tale.wishes(self, night: Night, earlier: [Idea]) -> [Idea] {
  detail = ideas.suggestion(@trouble, night, @beats, earlier) else return []
  [Idea { night, detail }]
}

// Tells the next part of the story. It does nothing, and returns false, if that isn't on offer.
pub fn Tale.tell(edit self, detail: Detail) -> ignorable Bool {
  claim result == (old self).is_offered(detail)
  claim if not result { identical(self, old self) }

  // What's been told stays told, so that a quotation can't be made true after the event.
  claim if result { @beats == old @beats + [(old self).answer(detail)] }
  claim @trouble == old @trouble and @exchanges == old @exchanges and @namings == old @namings

  // She has an idea only at the end of a story, and only one, so the page can always show it.
  claim @ideas == old @ideas
    or (@beats.size % part_count == 0 and any wish: Detail {
      @ideas == old @ideas + [Idea { night: (old self).next_night(), detail: wish }]
    })

  claim if result {
    @ideas
      == old @ideas
        + if detail.part == :ending { @wishes((old self).next_night(), old @ideas) } else { [] }
  }

  if not @is_offered(detail) { return false }
  night = @next_night()
  @beats.push(@answer(detail))
  if detail.part == :ending and ideas.suggestion(@trouble, night, @beats, @ideas) is some(wish) {
    @ideas.push(Idea { night, detail: wish })
  }

  true
}

// What happens if you tell this detail next.
pub fn Tale.answer(self, detail: Detail) -> Beat {
  require not @is_finished() and detail.part == @next_part()

  // On the first night, and when nothing has changed, she never objects.
  claim if (@last_time()?.detail else detail) == detail {
    result.line.detail == detail and result.reply is :listens
  }

  // She decides on a change by her attachment to what would be lost, and by how today went.
  claim if @last_time() is some(last) and last.detail != detail {
    change = @weigh(last.detail, detail)
    change.hearts == attachment(@beats, last.detail)
      and if temper.accepts(change, calendar.day(@trouble, @next_night())) {
        result.reply == :accepts(change) and result.line.detail == detail
      } else {
        result.reply is :corrects(correction)
          and correction.change == change
          and correction.tried.detail == detail
          and result.line.detail == last.detail
      }
  }

  tried = @line_for(detail)
  last = @last_time() else return Beat { line: tried, reply: :listens }
  if detail == last.detail { return Beat { line: tried, reply: :listens } }

  change = @weigh(last.detail, detail)
  if temper.accepts(change, calendar.day(@trouble, tried.night)) {
    return Beat { line: tried, reply: :accepts(change) }
  }

  correction = Correction { change, tried, quote: @first_telling_of(last) }
  Beat { line: @line_for(last.detail), reply: :corrects(correction) }
}

fn Tale.line_for(self, detail: Detail) -> Line {
  proved require not @is_finished() and detail.part == @next_part()
  claim result.night == @next_night() and result.detail == detail
  claim result.words == words_at(@beats, @beats.size, detail, @names_on(@next_night()))

  night = @next_night()
  proof cast_fits_the_line(self, detail)
  Line { night, detail, words: @cast_on(night).fill(parent.line(detail)) }
}

// She remembers the first time that you used those very words.
fn Tale.first_telling_of(self, last: Line) -> Line {
  for beat in @beats {
    if beat.line.detail == last.detail and beat.line.words == last.words { return beat.line }
  }

  last
}

pub fn Tale.can_ask(self, question: Question) -> Bool {
  claim result
    == (@beats.size > 0
      and @beats.size % part_count == 0
      and questions.is_open(self, @beats.size / part_count, question))

  if @stories_told() == 0 or not @is_between_stories() { return false }
  questions.obstacle(self, @stories_told(), question) is none
}

// Asks her something after tonight's story. It does nothing, and returns false, if that's closed.
pub fn Tale.ask(edit self, question: Question) -> ignorable Bool {
  claim result == (old self).can_ask(question)
  claim if not result { identical(self, old self) }

  // Her hearts are counted from the lines alone, so asking can't change them.
  claim @beats == old @beats and @namings == old @namings

  // It records just that question with her answer, and adds an idea only if that's her answer.
  claim if result {
    tonight = @beats.size / part_count
    reply = questions.answer(old self, tonight, question)
    @exchanges == old @exchanges + [Exchange { night: tonight, question, answer: reply }]
      and if reply is :suggests(detail) {
        @ideas == old @ideas + [Idea { night: tonight, detail }]
      } else {
        @ideas == old @ideas
      }
  }

  if not @can_ask(question) { return false }
  night = @stories_told()
  answer = questions.answer(self, night, question)
  if answer is :suggests(wish) { @ideas.push(Idea { night, detail: wish }) }
  @exchanges.push(Exchange { night, question, answer })
  true
}

// Names are given before a night's first line, so that an animal has one name all through a story.
pub fn Tale.is_time_for_names(self) -> Bool { not @is_finished() and @is_between_stories() }

// It does nothing, and returns false, if it isn't the time for it or the name is refused.
pub fn Tale.name(edit self, animal: Animal, typed: Str) -> ignorable Bool {
  spec tonight = (old self).next_night()
  spec before = (old self).names_on(tonight)
  claim result
    == (old @beats.size < all_beats
      and old @beats.size % part_count == 0
      and is_allowed(unicode.trim(typed), animal, before))
  claim if not result { identical(self, old self) }

  // It adds no line, so it changes no hearts and uses no room.
  claim identical(self, Tale { ..old self, namings: @namings })

  // The name holds from tonight on, for that animal alone, and earlier nights keep theirs.
  claim if result {
    every later in tonight..=her_night {
      @names_on(later).differs_by(before, animal, unicode.trim(typed))
    }
  }

  claim every earlier in 0..tonight { @names_on(earlier) == (old self).names_on(earlier) }

  night = @next_night()
  var names = @names_on(night)
  if not @is_time_for_names() or not names.give(animal, typed) { return false }
  @namings.push(Naming { night, names })
  true
}
