// Where the player is in the two weeks. A game is saved as its moves, and is loaded by making them
// again, so no saved text can put into the tale something that wasn't told by the rules.
import json { Json }
import unicode

import ./beats { Beat, Correction, Idea }
import ./calendar { Evening, Night, her_night }
import ./cast { Cast }
import ./details { Detail, Trouble, part_count }
import ./names { Animal, Names, is_allowed }
import ./questions { Answer, Exchange, Question }
import ./tale { Tale }
import ./ideas

part whole_games, proofs/whole_games

// While `listening`, she has told that many parts of her own story. `talking` comes after it.
pub type Stage = telling | interrupted | told | lights_out | listening(Int) | talking | morning

pub type Move = tell(Detail) | tell_the_rest | go_on | ask(Question) | name(Animal, Text)

pub data Save { trouble: Trouble, moves: List<Move> = [] }
pub Save is Json

pub type Game { pub readonly tale: Tale, pub readonly stage: Stage }
  // She never tells the story before you've had all of your nights.
  claim if @stage is :listening(_) | :talking | :morning { @tale.is_finished() }
  // While it's your turn there's a line left to tell, and the light only goes out on a whole story.
  claim if @stage == :telling { not @tale.is_finished() }
  claim if @stage is :told | :lights_out {
    @tale.beats.size > 0 and @tale.beats.size % part_count == 0
  }
  claim if @stage == :interrupted { @tale.beats.last()?.reply is some(:corrects(_)) }
  // A move only ever adds to what's been said.
  claim every method { @tale.continues(old @tale) }
  // No move gets past an idea without stopping to show it.
  claim every method {
    every idea in @tale.ideas {
      if @has_aired(idea) { (old self).has_aired(idea) or @is_showing(idea) }
    }
  }
  // She tells her six lines one at a time, and then what she took from them. Nothing counts as said
  // until the game has stopped to show it, and then it stays said.
  claim if @stage is :listening(count) { 0 <= count <= part_count }
  claim every method {
    before = old self
    (@parts_retold() == before.parts_retold() or @stage == :listening(before.parts_retold() + 1))
      and (@has_talked() == before.has_talked() or @stage == :talking)
  }

fn Game.new(trouble: Trouble) -> Game { Game { tale: Tale(trouble), stage: :telling } }

spec fn replayed(trouble: Trouble, moves: [Move]) -> Game {
  last = moves.last() else return Game(trouble)
  before = replayed(trouble, moves[..moves.size - 1])
  before.after(last) else before
}

spec fn Game.can_make(self, move: Move) -> Bool {
  match move {
    :tell(detail) => @stage == :telling and @tale.is_offered(detail)
    :tell_the_rest => @stage == :telling and @tale.beats.size >= part_count
    :go_on => @stage is not :telling | :morning
    :ask(question) => @stage == :lights_out and @tale.can_ask(question)
    :name(animal, typed) => @stage == :telling
      and @tale.beats.size % part_count == 0
      and is_allowed(unicode.trim(typed), animal, @names())
  }
}

spec fn Game.has_told_the_rest(self, before: Tale) -> Bool {
  @stage == :told
    and @tale.beats.size == before.next_night() * part_count
    and every i in before.beats.size..@tale.beats.size { @tale.beats[i].reply is :listens }
    and @has_wished(before)
}

// The story that was being told has ended, and she has had just the idea that it leads to.
spec fn Game.has_wished(self, before: Tale) -> Bool {
  @tale.ideas == before.ideas + @tale.wishes(before.next_night(), before.ideas)
    and ideas.suggestion(@tale.trouble, before.next_night(), @tale.beats, before.ideas) returns _
}

pub fn Game.load(save: Save) -> Game {
  claim result == replayed(save.trouble, save.moves)

  var game = Game(save.trouble)
  for move in save.moves { game.play(move) }
  game
}

// Saves a move that the player chose while looking at `shown`. If another tab has played on since
// then, the move would answer a question that they weren't asked, so it's dropped.
pub fn Save.add(edit self, move: Move, shown: Save) {
  spec before = replayed(old @trouble, old @moves)
  spec is_fair = old self == shown and before.can_make(move)
  claim if is_fair {
    @moves == old @moves + [move] and @trouble == old @trouble
  } else {
    identical(self, old self)
  }

  // So what's replayed from now on is the game that they saw, with just that move made.
  claim if is_fair { before.after(move) == replayed(@trouble, @moves) }

  if self == shown and Game.load(self).allows(move) { @moves.push(move) }
}

// Returns false, and does nothing, if the move can't be made now.
pub fn Game.play(edit self, move: Move) -> ignorable Bool {
  claim result == (old self).can_make(move)
  claim if not result { identical(self, old self) }

  // Telling a detail adds its one line, and going on adds nothing.
  claim if result and move is :tell(detail) {
    @tale.beats == old @tale.beats + [(old @tale).answer(detail)]
  }

  claim if move == :go_on { identical(@tale, old @tale) }

  // Asking records its one question, and leaves the light out for her answer. Nothing else does.
  claim if result and move is :ask(question) {
    @stage == :lights_out and @tale.beats == old @tale.beats and any answer: Answer {
      @tale.exchanges == old @tale.exchanges + [Exchange { night: @night(), question, answer }]
    }
  } else {
    @tale.exchanges == old @tale.exchanges
  }

  // Naming calls that one animal by what was typed, and does nothing else. No other move names one.
  claim if result and move is :name(animal, typed) {
    @names().differs_by((old self).names(), animal, unicode.trim(typed))
      and @stage == :telling
      and @tale.beats == old @tale.beats
      and @tale.ideas == old @tale.ideas
  } else {
    @tale.namings == old @tale.namings
  }

  // Telling the rest finishes tonight's story, and no more, with last night's details.
  claim if result and move == :tell_the_rest { @has_told_the_rest(old @tale) }

  match move {
    :tell(detail) => @tell(detail)
    :tell_the_rest => @tell_the_rest()
    :go_on => @go_on()
    :ask(question) => @stage == :lights_out and @tale.ask(question)
    :name(animal, typed) => @stage == :telling and @tale.name(animal, typed)
  }
}

// The game as that move would leave it, or none if it's refused.
fn Game.after(self, move: Move) -> Game? {
  var game = copy self
  if game.play(move) { game } else { none }
}

pub fn Game.allows(self, move: Move) -> Bool {
  claim result == @can_make(move)

  @after(move) is not none
}

fn Game.tell(edit self, detail: Detail) -> Bool {
  if @stage != :telling or not @tale.tell(detail) { return false }
  @stage = if @tale.beats.last()?.reply is some(:corrects(_)) {
    :interrupted
  } else {
    after_a_line(@tale)
  }

  true
}

fn Game.tell_the_rest(edit self) -> Bool {
  claim if result { @has_told_the_rest(old @tale) }

  if @stage != :telling or @tale.last_time() is none { return false }
  spec start = @tale.beats.size
  spec end = @tale.next_night() * part_count
  while @tale.last_time() is some(last) and @tell(last.detail) {
    // These keep the proof quick.
    invariant start <= @tale.beats.size <= end
    invariant @stage == if @tale.beats.size < end { :telling } else { :told }
    invariant if @tale.beats.size < end {
      @tale.ideas == old @tale.ideas
    } else {
      @has_wished(old @tale)
    }

    invariant every i in start..@tale.beats.size { @tale.beats[i].reply is :listens }
  }

  true
}

fn Game.go_on(edit self) -> Bool {
  @stage = match @stage {
    :telling | :morning => return false
    :interrupted => after_a_line(@tale)
    :told => :lights_out
    :lights_out => if @tale.is_finished() { :listening(0) } else { :telling }
    :listening(count) => if count < part_count { :listening(count + 1) } else { :talking }
    :talking => :morning
  }

  true
}

fn after_a_line(tale: Tale) -> Stage {
  if tale.is_between_stories() { :told } else { :telling }
}

pub fn Game.night(self) -> Night {
  if @stage is :interrupted | :told | :lights_out and @tale.beats.last() is some(beat) {
    beat.line.night
  } else {
    @tale.next_night()
  }
}

pub fn Game.is_her_night(self) -> Bool { @night() == her_night }

pub fn Game.evening(self) -> Evening { calendar.evening(@tale.trouble, @night()) }

pub fn Game.tonight(self) -> List<Beat> { @tale.beats_of(@night()) }

pub fn Game.cast(self) -> Cast { @tale.cast_on(@night()) }

pub fn Game.names(self) -> Names { @tale.names_on(@night()) }

// The correction that she's making at this moment.
pub fn Game.interruption(self) -> Correction? {
  if @stage == :interrupted and @tale.beats.last()?.reply is some(:corrects(correction)) {
    correction
  } else {
    none
  }
}

// How many nights have got as far as lights out, so that you've heard what she had to say then.
pub fn Game.nights_done(self) -> Int {
  if @stage == :lights_out { @night() } else { @night() - 1 }
}

// How many lines of her own story she has told so far.
pub fn Game.parts_retold(self) -> Int {
  claim if not @tale.is_finished() { result == 0 }

  match @stage {
    :listening(count) => count
    :talking | :morning => part_count
    else => 0
  }
}

// Whether she has said what she took from her story.
pub fn Game.has_talked(self) -> Bool {
  claim if result { @parts_retold() == part_count }

  @stage is :talking | :morning
}

// What she said in the dark that night, unless she had turned to the wall.
pub fn Game.whisper(self, night: Night) -> Text? {
  if night > @nights_done() or ideas.has_turned_away(@tale.beats_of(night)) { return none }
  @tale.cast_on(night).fill(calendar.evening(@tale.trouble, night).whisper)
}

pub fn Game.idea(self, night: Night) -> Idea? {
  claim every idea in @tale.ideas {
    (result == idea) == (idea.night == night and night <= @nights_done())
  }

  if night > @nights_done() { return none }
  @tale.ideas.first_where(idea => idea.night == night)
}

// An idea that you asked for is shown as her answer instead.
pub fn Game.unasked_idea(self, night: Night) -> Idea? {
  claim result is none or result == @idea(night)
  claim if @idea(night) is some(idea) {
    (result is none) == (questions.asked_on(@tale, night)?.answer == :suggests(idea.detail))
  }

  if questions.asked_on(@tale, night)?.answer is some(:suggests(_)) { none } else { @idea(night) }
}

spec fn Game.has_aired(self, idea: Idea) -> Bool {
  @tale.ideas.has(idea) and idea.night <= @nights_done()
}

spec fn Game.is_showing(self, idea: Idea) -> Bool {
  @stage == :lights_out and @idea(@night()) == idea
}
