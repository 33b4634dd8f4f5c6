// A second, plain statement of the rules, which games are played against. It has its own copy of
// every number and every day, as they were when the games now saved were played, and calls none of
// the rules that it checks. So a change that would turn one answer in some save fails here.
import random

import ./beats { Idea, Reply }
import ./calendar
import ./details { Detail, Part, Trouble }
import ./names { Animal }
import ./people { Character, Person }
import ./questions { Exchange, Question, Topic }
import ./retelling { Piece }
import ./tale { Tale }

// Your thirteen days: the mood, and any part that she wonders about (+) or clings to (-).
table days(trouble: Trouble) -> Str {
  :left_out  => "ordinary ordinary-companion good+place hard-ending ordinary+reason good+rescue ordinary+ending hard-rescue ordinary+reason good ordinary+rescue hard+ending good"
  :picked_on => "ordinary ordinary-danger good+place hard-rescue ordinary+ending good+reason ordinary+rescue hard-ending ordinary+rescue good ordinary+reason hard+ending good"
  :guilty    => "ordinary ordinary-companion good+place hard-rescue ordinary+reason good+ending ordinary+rescue hard-reason ordinary+ending good ordinary+rescue hard+reason good"
}

// The safe, the braver and the boldest detail, for the reason, the rescue and the ending.
fn ladder(trouble: Trouble) -> List<Detail> {
  match trouble {
    :left_out => [
      :greedy, :watching, :lonely, :flee, :wave, :invite, :just_two, :open_window, :make_room,
    ]
    :picked_on => [
      :wicked, :showing_off, :no_fault, :pillow, :hold_hands, :say_stop, :lock_door, :light_on,
      :tell_all,
    ]
    :guilty => [:furious, :searching, :sad, :hide, :peek, :own_up, :dream, :letter, :mend]
  }
}

// Who the companion is, and who the danger is.
table who(trouble: Trouble) -> Str {
  :left_out  => "priya marnie"
  :picked_on => "theo callum"
  :guilty    => "sam mr_bell"
}

const usual_words: List<Text> = ["Fox", "Bear", "Owl"]
const her_places: List<Detail> = [:socks, :jellies, :umbrellas]
const first_hearts = [3, 1, 2, 1, 1, 1]
const most_hearts = [4, 2, 4, 3, 4, 3]

fn theme(detail: Detail) -> Trouble? { Trouble.all.first_where(it => ladder(it).has(detail)) }

fn boldness(detail: Detail) -> Int {
  trouble = theme(detail) else return if her_places.has(detail) { 1 } else { 0 }
  (ladder(trouble).find(detail) else 0) % 3
}

type Answer = listens | accepts | corrects

fn answer_in(reply: Reply) -> Answer {
  match reply {
    :listens => :listens
    :accepts(_) => :accepts
    :corrects(_) => :corrects
  }
}

// Each list has a night and a detail, in the order in which they came.
data Model {
  trouble: Trouble,
  night: Int = 1,
  tonight: List<Answer> = [],
  hearts: List<Int> = List.filled(Detail.all.size, 0),
  told: List<(Int, Detail)> = [],
  stopped: List<(Int, Detail)> = [],
  ideas: List<(Int, Detail)> = [],
  exchanges: List<Exchange> = [],
  known: List<Character> = [],
  // The night after the latest wrong guess.
  sulks_on: Int = 0,
  // What the fox, the bear and the owl are called. None of her decisions reads this.
  called: List<Text> = usual_words,
}

fn Model.today(self) -> Text { days(@trouble).split(' ').list()[@night - 1] }

fn Model.latest(self, part: Part) -> Detail? { @told.last_where(it => it.1.part == part)?.1 }

fn Model.is_her_idea(self, detail: Detail) -> Bool { @ideas.any(it => it.1 == detail) }

fn Model.offers(self) -> List<Detail> {
  part = Part.all[@tonight.size]
  is_ready = @night >= 7 and boldness(@latest(part) else :fox) > 0
  reach = if @night == 1 { 0 } else if is_ready { 2 } else { 1 }
  Detail.all.filter(it => {
    it.part == part and (@is_her_idea(it) or (boldness(it) <= reach and not her_places.has(it)))
  })
}

fn Model.room(self, part: Part) -> Int {
  today = @today()
  var room = if today.starts_with("hard") { 2 } else if today.starts_with("good") { 5 } else { 4 }
  if today.ends_with("+{part.name}") { room += 2 }
  if today.ends_with("-{part.name}") { room -= 2 }
  room
}

fn Model.strain(self, from: Detail, to: Detail) -> Int {
  (up, is_across) = ((boldness(to) - boldness(from)).abs(), theme(from) != theme(to))
  is_small = theme(from) is none or up == if is_across { 0 } else { 1 }
  step = if @is_her_idea(to) { 0 } else if is_small { 1 } else { 3 }
  @hearts[Int(from)] + step + 2 * @tonight.count(it => it != :listens)
}

fn Model.tell(edit self, detail: Detail) -> Answer {
  usual = @latest(detail.part) else detail
  answer: Answer = if detail == usual {
    :listens
  } else if @strain(usual, detail) <= @room(detail.part) {
    :accepts
  } else {
    :corrects
  }

  if answer == :corrects { @stopped.push((@night, detail)) }
  @hear(if answer == :corrects { usual } else { detail }, answer)
  if @tonight.size == 6 { @turn_out_the_light() }
  answer
}

fn Model.hear(edit self, detail: Detail, answer: Answer) {
  (first, most) = (first_hearts[@tonight.size], most_hearts[@tonight.size])
  least = if answer == :accepts and @is_her_idea(detail) { 3 } else { first }
  for other in Detail.all.filter(it => it.part == detail.part) {
    had = @hearts[Int(other)]
    @hearts[Int(other)] = if other == detail {
      min(max(had + 1, least), most)
    } else {
      max(had - 1, 0)
    }
  }

  if answer == :corrects { @hearts[Int(detail)] += 1 }
  @told.push((@night, detail))
  @tonight.push(answer)
}

fn Model.turn_out_the_light(edit self) {
  will_talk = @tonight.count(it => it == :corrects) < 2 and not @today().starts_with("hard")
  if will_talk and @wish() is some(wish) { @ideas.push((@night, wish)) }
}

fn Model.say_good_night(edit self) {
  @night += 1
  @tonight.clear()
}

fn Model.wish(self) -> Detail? {
  helpful = ladder(@trouble).filter(it => boldness(it) > 0)
  var wishes = List<Detail>()
  if @night >= 3 { wishes.push(her_places[Int(@trouble)]) }
  wishes += @stopped.filter(it => it.0 < @night and helpful.has(it.1)).map(it => it.1)
  if @night is 6 | 10 { wishes += helpful.filter(it => boldness(it) == 1) }
  wishes.first_where(wish => {
    told = @latest(wish.part) else wish
    told != wish and not @is_her_idea(wish) and not (helpful.has(told) and boldness(told) == 2)
  })
}

fn Model.is_open(self, question: Question) -> Bool {
  if @night > 12 or @night == @sulks_on or @exchanges.last()?.night == @night { return false }
  if @tonight.size < 6 or @tonight.count(it => it == :corrects) >= 2 { return false }
  has_opinions = not @today().starts_with("hard") and @ideas.last()?.0 != @night
  match question {
    :guess(character, _) =>
      not @known.has(character) and @exchanges.all(it => it.question != question)
    :opinion(:reason) => has_opinions and @known.has(:danger)
    :opinion(:rescue) => has_opinions and @known.has(:companion)
    :opinion(:ending) => has_opinions and @known.size == 2
  }
}

fn Model.ask(edit self, question: Question) {
  answer = match question {
    :guess(character, person) => @hear_guess(character, person)
    :opinion(topic) => @give_opinion(topic)
  }

  @exchanges.push(Exchange { night: @night, question, answer })
}

fn Model.hear_guess(edit self, character: Character, person: Person) -> questions.Answer {
  if who(@trouble).split(' ').list()[Int(character)] == person.name {
    @known.push(character)
    return :yes
  }

  @sulks_on = @night + 1
  :no
}

fn Model.give_opinion(edit self, topic: Topic) -> questions.Answer {
  (first, last) = (ladder(@trouble)[3 * Int(topic) + 1], ladder(@trouble)[3 * Int(topic) + 2])
  if @told.has((@night, last)) { return :right_as_it_is }
  var wish = first
  if @told.has((@night, first)) {
    if @night < 7 or not @told.has((@night - 1, first)) { return :hear_it_again }
    wish = last
  }

  for (night, detail) in @ideas {
    if detail == wish { return :reminds(Idea { night, detail }) }
  }

  @ideas.push((@night, wish))
  :suggests(wish)
}

// What she loves best for this part, or an idea of hers that's bolder.
fn Model.her_version(self, part: Part) -> Detail {
  var kept = @latest(part) else panic("nothing was told")
  for (_, told) in @told.reversed() {
    if told.part == part and @hearts[Int(told)] > @hearts[Int(kept)] { kept = told }
  }

  for (_, idea) in @ideas {
    if idea.part == part and boldness(idea) > boldness(kept) { kept = idea }
  }

  kept
}

fn Model.credit(self, detail: Detail) -> Piece {
  first_told = @told.first_where(it => it.1 == detail)?.0
  match (first_told, @ideas.first_where(it => it.1 == detail)?.0) {
    (some(told), some(night)) if told <= night => Piece { detail, source: :asked_back, night }
    (_, some(night)) => Piece { detail, source: :her_idea, night }
    (some(night), none) => Piece { detail, source: :your_telling, night }
    (none, none) => panic("nobody brought it up")
  }
}

// These are all spelled as a name may be, so only who else has one can rule it out.
const names_to_try: List<Text> =
  usual_words + ["Pip", "PIP", "Mr Bear", "Foxy", "owl", "Nell", "sam"]

fn Model.name(edit self, animal: Int, name: Str) -> Bool {
  var taken: List<Text> = ["Nell", "Callum", "Marnie", "Mr Bell", "Priya", "Sam", "Theo"]
  for other in 0..3 {
    if other != animal { taken += [usual_words[other], @called[other]] }
  }

  is_free = taken.all(it => it.lower_ascii() != name.lower_ascii())
  if not is_free or not @tonight.is_empty() { return false }
  @called[animal] = name
  true
}

const all_questions = Topic.all.map(it => Question.opinion(it))
  + Character.all.flat_map(character => Person.all.map(it => Question.guess(character, it)))

// Half of this parent's questions are anything that's open, and the rest are no wrong guess.
fn ask_both(edit tale: Tale, edit model: Model, edit rng: random.Rng) {
  open = all_questions.filter(it => model.is_open(it))
  expect all_questions.filter(it => tale.can_ask(it)) == open
  wise = open.filter(it => questions.answer(tale, model.night, it) != :no)
  choices = if rng.below(2) == 0 { open } else { wise }
  if choices.is_empty() { return }
  question = choices[rng.below(choices.size)]
  expect tale.ask(question)
  model.ask(question)
  expect not all_questions.any(it => tale.can_ask(it))
}

fn name_both(edit tale: Tale, edit model: Model, edit rng: random.Rng) {
  (animal, name) = (rng.below(3), names_to_try[rng.below(names_to_try.size)])
  expect tale.name(Animal.all[animal], name) == model.name(animal, name)
}

// This parent tries anything at all for about one line in `patience`. One who asks questions also
// goes toward her trouble as often, or she would seldom hear its boldest details.
fn play_both(
  trouble: Trouble,
  seed: Int,
  patience: Int,
  asks: Bool = false,
  gives_names: Bool = false,
) -> ignorable Tale {
  var tale = Tale(trouble), model = Model { trouble }, rng = random.new(seed)
  for _ in 0..13 * 6 {
    if gives_names { name_both(edit tale, edit model, edit rng) }
    offers = model.offers()
    expect Detail.all.filter(it => tale.is_offered(it)) == offers
    any_offer = offers[rng.below(offers.size)]
    usual = model.latest(any_offer.part) else any_offer
    detail = match rng.below(patience) {
      0 => any_offer
      1 if asks => offers.last_where(it => theme(it) == trouble) else usual
      else => usual
    }

    expect tale.tell(detail)
    expect tale.beats.last().map(beat => answer_in(beat.reply)) == model.tell(detail)
    if model.tonight.size < 6 { continue }
    companion = model.called[Int(model.latest(:companion) else panic("nothing was told"))]
    expect tale.beats_of(model.night)[0].line.words.contains(", with {companion} at the end")
    if asks { ask_both(edit tale, edit model, edit rng) }
    model.say_good_night()
  }

  expect tale.is_finished()
  expect tale.beats.map(beat => (Int(beat.line.night), beat.line.detail)) == model.told
  expect tale.ideas.map(idea => (Int(idea.night), idea.detail)) == model.ideas
  expect retelling.her_story(tale) == Part.all.map(part => model.credit(model.her_version(part)))
  expect tale.exchanges == model.exchanges
  tale
}

test "whole games have the model's offers, answers, suggestions and last story" {
  (trouble, patience) = (each(Trouble.all), each(1, 3, 6))
  for seed in 0..25 { play_both(trouble, seed, patience) }
}

test "so does any other game" (trouble: Trouble, seed: Int) { play_both(trouble, seed, 3) }

test "games with questions have the model's open questions and answers, of every kind" {
  trouble = each(Trouble.all)
  var answers = List<questions.Answer>()
  for seed in 0..60 {
    answers += play_both(trouble, seed, 3 + seed % 4, asks: true).exchanges.map(it => it.answer)
  }

  expect [questions.Answer.yes, :no, :right_as_it_is, :hear_it_again].all(it => answers.has(it))
  for bold in 1..=2 {
    expect answers.any(it => it is :suggests(wish) and boldness(wish) == bold)
    expect answers.any(it => it is :reminds(idea) and boldness(idea.detail) == bold)
  }
}

test "so does any other game with questions" (trouble: Trouble, seed: Int) {
  play_both(trouble, seed, 4, asks: true)
}

test "games with names have the model's names, and its decisions, which take no notice of them" {
  trouble = each(Trouble.all)
  for seed in 0..30 {
    tale = play_both(trouble, seed, 2 + seed % 4, asks: true, gives_names: true)
    expect not tale.namings.is_empty()

    // So the name in her story is one that she has heard in a line.
    expect retelling.her_story(tale)[0].detail == tale.beats_of(13)[0].line.detail
  }
}

test "so does any other game with names" (trouble: Trouble, seed: Int) {
  play_both(trouble, seed, 3, asks: true, gives_names: true)
}

test "each day is as it was when the games now saved were played" {
  (trouble, night) = (each(Trouble.all), each(1..=13))
  day = calendar.day(trouble, night)
  focus = match day.focus {
    :nothing => Text("")
    :wonders(part) => "+{part.name}"
    :clings(part) => "-{part.name}"
  }

  expect "{day.mood.name}{focus}" == Model { trouble, night }.today()
}

test "each detail is as bold as it was, and is about the same trouble" {
  detail = each(Detail.all)
  expect detail.boldness == boldness(detail) and detail.theme == theme(detail)
}
