// How Nell looks at each moment.
import ./game { Game }
import ./ideas

pub type Pose =
  | listening
  | huddled
  | pleased
  | struck
  | cross
  | drowsy
  | turned_away
  | telling
  | at_school

pub fn of(game: Game) -> Pose {
  match game.stage {
    :telling | :told => during_the_story(game)
    :interrupted => :cross
    :lights_out => if ideas.has_turned_away(game.tonight()) { :turned_away } else { :drowsy }
    :listening(_) => :telling
    :talking => :listening
    :morning => :at_school
  }
}

fn during_the_story(game: Game) -> Pose {
  if game.tonight().last() is some(beat) and beat.reply is :accepts(_) {
    return if beat.line.detail.speaks_to(game.tale.trouble) { :struck } else { :pleased }
  }

  match game.evening().mood {
    :hard => :huddled
    :ordinary => :listening
    :good => :pleased
  }
}

pub table description(pose: Pose) -> Str {
  :listening   => "Nell is in bed, looking up at the wall."
  :huddled     => "Nell has the quilt pulled up to her nose."
  :pleased     => "Nell is smiling."
  :struck      => "Nell is wide-eyed."
  :cross       => "Nell has sat up, frowning."
  :drowsy      => "Nell's eyes are closed."
  :turned_away => "Nell has turned to the wall."
  :telling     => "Nell is sitting up, with a chalk in her hand."
  :at_school   => "Nell's bed is empty."
}
