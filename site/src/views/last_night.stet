// Nell tells the story, and then tells you what she thinks it means.
import ../calendar
import ../details { lesson_parts }
import ../game { Game }
import ../retelling { Piece }
import ../script/her_telling
import ../script/lessons
import ../script/parent
import ./speech { Aside, Nell }

// The lines that she has told so far, with their credits.
pub view HerTelling(game: Game) {
  story = retelling.her_story(game.tale)

  for i, piece in story[..game.parts_retold()] key i {
    <Nell>{her_telling.line(game.tale, piece.detail)}</Nell>
    <p class="source" class.her-own={piece.source == :her_idea}>{credit(piece)}</p>
  }
}

fn credit(piece: Piece) -> Text {
  match piece.source {
    :your_telling => "You first told this on {calendar.full_name(piece.night)}"
    :her_idea => "Her own idea, from {calendar.full_name(piece.night)}"
    :asked_back =>
      "You had told this, and she asked for it back on {calendar.full_name(piece.night)}"
  }
}

// The caller draws the heading over each lesson, since it knows what level that comes at.
pub view WhatSheTook(game: Game, heading: view(Text)) {
  trouble = game.tale.trouble
  story = retelling.her_story(game.tale)
  cast = retelling.her_cast(game.tale)

  <Aside text="She puts the chalk back in the tin. She says the next part to the wall."/>
  <Nell>
    if retelling.confides(story, trouble) {
      {lessons.confession(trouble)}
    } else {
      {lessons.keeping_it_in}
    }
  </Nell>
  for i, piece in story key i {
    if not lesson_parts.has(piece.detail.part) { continue }
    heading(cast.fill(parent.label(piece.detail)))
    <Nell>{lessons.lesson(piece.detail, trouble, game.tale.has_told(piece.detail))}</Nell>
  }
}
