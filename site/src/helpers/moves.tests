// The moves that bring a game to where a test begins.
import ../calendar { Night }
import ../details { Detail, Part, Trouble }
import ../game { Game, Move, Save }
import ../tale { Tale }
import ./tales { opening, tell_night }

// The moves as far as lights out on this night, with nothing changed or asked.
pub fn until_dark(night: Int, story: List<Detail> = opening) -> List<Move> {
  var moves = story.map(it => Move.tell(it)) + [:go_on]
  for _ in 1..night { moves.extend([:go_on, :tell_the_rest, :go_on]) }
  moves
}

// The same, and then good night, so that the next evening has begun.
pub fn nights(count: Int, story: List<Detail> = opening) -> List<Move> {
  until_dark(count, story: story) + [:go_on]
}

// Lights out on night 4, when a child who's being picked on has stopped both Bear and the Giant.
pub const to_the_wall =
  nights(3) + [Move.tell(:bear), :go_on, :tell(:sea), :tell(:giant), :go_on, :tell_the_rest, :go_on]

// All thirteen nights, told like last time apart from a change on the given nights.
// She has to accept each of `changes`, and to stop each of `stopped`.
pub fn fortnight(
  trouble: Trouble,
  changes: [(Int, Detail)],
  stopped: [(Int, Detail)] = [],
) -> Save {
  var tale = Tale(trouble), moves = List<Move>()
  for night in 1..=13 {
    tell_night(edit tale, (changes + stopped).filter(it => it.0 == night).map(it => it.1))
    var corrected = List<(Int, Detail)>()
    for beat in tale.beats_of(night) {
      if beat.reply is :corrects(correction) {
        corrected.push((night, correction.tried.detail))
        moves.extend([:tell(correction.tried.detail), :go_on])
      } else {
        moves.push(:tell(beat.line.detail))
      }
    }

    expect corrected == stopped.filter(it => it.0 == night)
    moves.extend([:go_on, :go_on])
  }

  Save { trouble, moves }
}

// A place in the two weeks. At `her_line`, she has just told that part of her story.
pub type Point =
  | choosing(Night, Part)
  | lights_out(Night)
  | her_greeting
  | her_line(Part)
  | what_she_took
  | morning

fn is_at(point: Point, game: Game) -> Bool {
  match point {
    :choosing(night, part) =>
      game.stage == :telling and game.night() == night and game.tale.next_part() == part
    :lights_out(night) => game.stage == :lights_out and game.night() == night
    :her_greeting => game.stage == :listening(0)
    :her_line(part) => game.stage == :listening(Int(part) + 1)
    :what_she_took => game.stage == :talking
    :morning => game.stage == :morning
  }
}

// The save's moves as far as that point. Once they run out, it just goes on.
pub fn until(point: Point, save: Save) -> List<Move> {
  var game = Game.load(Save { trouble: save.trouble }), moves = List<Move>()
  while not is_at(point, game) {
    move = save.moves.get(moves.size) else :go_on
    expect game.play(move)
    moves.push(move)
  }

  moves
}
