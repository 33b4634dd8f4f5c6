import ./helpers/moves { nights, until }
import ./helpers/tales { opening }

fn after_first_night() -> Game { Game.load(Save { trouble: :left_out, moves: nights(1) }) }

test "a night goes from the story to lights out, and then to the next evening" {
  var game = Game.load(Save { trouble: :left_out })
  expect not game.play(:go_on) and not game.play(:tell_the_rest)
  for detail in opening { expect game.play(:tell(detail)) }
  expect game.stage == :told and game.night() == 1 and game.whisper(1) is none
  expect not game.play(:tell(:fox)) and not game.play(:tell_the_rest)
  game.play(:go_on)
  expect game.stage == :lights_out and game.night() == 1
  expect game.whisper(1) == "That's Fox's place, next to me. It's been Fox's place since nursery."
  game.play(:go_on)
  expect game.stage == :telling and game.night() == 2 and game.tonight().is_empty()
}

// A save counts these moves, so there can't be more or fewer of them.
test "her night has a move for each of her lines, one for what she took, and one for the morning" {
  var game = Game.load(Save { trouble: :guilty, moves: nights(13) }), stages = List<Stage>()
  while game.play(:go_on) { stages.push(game.stage) }
  expect stages == [1, 2, 3, 4, 5, 6].map(count => Stage.listening(count)) + [:talking, :morning]
}

test "nothing more can be told until her correction has been heard" {
  var game = after_first_night()
  game.play(:tell(:owl))
  expect game.interruption()?.tried.detail == :owl
  expect not game.play(:tell(:sea)) and not game.play(:tell_the_rest)
  game.play(:go_on)
  expect game.interruption() is none and game.play(:tell(:sea))
}

test "telling the rest stops at the end of the night" {
  var game = after_first_night()
  game.play(:tell(:fox))
  game.play(:tell(:forest))
  game.play(:tell_the_rest)
  expect game.stage == :told
  expect game.tonight().map(it => it.line.detail)
    == [:fox, :forest, :dragon, :wicked, :hide, :dream]
}

test "a correction to the ending stays in its own night, and a second one silences her" {
  var game = after_first_night()
  for move in [Move.tell(:owl), :go_on] + opening[1..5].map(it => Move.tell(it)) { game.play(move) }
  game.play(:tell(:open_window))
  expect game.stage == :interrupted and game.night() == 2
  game.play(:go_on)
  game.play(:go_on)
  expect game.stage == :lights_out and game.whisper(2) is none
}

test "any moves at all leave a game that can be played to its end" (save: Save, picks: [u8; 78]) {
  var game = Game.load(save)
  for _ in 0..250 {
    offers = Detail.all.filter(it => game.tale.is_offered(it))
    if game.stage != :telling {
      game.play(:go_on)
    } else {
      expect game.play(:tell(offers[Int(picks[game.tale.beats.size]) % offers.size]))
    }
  }

  expect game.stage == :morning and game.night() == 14
}

test "a refused move in a save is passed over, wherever it comes" {
  moves = nights(2) + [:tell(:fox), :tell(:socks), :go_on, :tell(:forest), :tell(:forest)]
  without = nights(2) + [:tell(:fox), :tell(:forest)]
  game = Game.load(Save { trouble: :guilty, moves: [Move.go_on, :tell_the_rest] + moves })
  expect game == Game.load(Save { trouble: :guilty, moves: without })
  expect game.tonight().map(it => it.line.detail) == [:fox, :forest]
}

test "a question is a move only while the light is out, and leaves it out" {
  guess = Move.ask(:guess(:companion, :priya))
  var game = after_first_night()
  expect not game.play(guess)
  game.play(:tell_the_rest)
  expect not game.play(guess)
  game.play(:go_on)
  expect game.play(guess) and game.stage == :lights_out and game.night() == 2
}

test "a name is a move only before the first line of one of your nights" {
  var game = Game.load(Save { trouble: :guilty }), open_on = List<Int>()
  var moves = nights(1) + [:tell(:bear), :go_on]
  for _ in 2..=13 { moves.extend([:tell_the_rest, :go_on, :go_on]) }
  for move in until(:morning, Save { trouble: :guilty, moves }) {
    expect game.play(move)
    if game.allows(:name(:fox, "Pickle")) { open_on.push(game.night()) }
  }

  expect open_on == List.filled_by(12, i => i + 2) and game.stage == :morning
}

test "a refused name in a save is passed over" {
  moves: List<Move> = [:name(:fox, " Pickle "), :name(:fox, "[danger]"), :name(:owl, "pickle")]
  game = Game.load(Save { trouble: :guilty, moves })
  expect game == Game.load(Save { trouble: :guilty, moves: [:name(:fox, "Pickle")] })
  expect game.names().fill("[fox] [bear] [owl]") == "Pickle Bear Owl"
}
