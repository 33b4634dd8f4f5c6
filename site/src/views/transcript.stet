// Everything that has been said so far tonight.
import icons { Icon }

import ../beats { Beat, Correction }
import ../calendar
import ../cast { Cast }
import ../details { Trouble }
import ../game { Game }
import ../script/nell
import ../script/parent
import ../temper { Change, Day, Mood }
import ./speech { Aside, HeartRow, Nell }

pub view Transcript(game: Game) {
  trouble = game.tale.trouble
  beats = game.tonight()
  tip = parent.tip(game.night())

  <Today game={game}/>
  if not tip.is_empty() { <p class="tip"><Icon name={icons.lightbulb}/>{tip}</p> }
  for i, beat in beats key i {
    is_interrupted = game.stage == :interrupted and i == beats.size - 1
    if beat.reply is :corrects(correction) {
      <Interruption correction={correction} trouble={trouble}/>
    }
    if not is_interrupted {
      <ToldLine beat={beat} trouble={trouble} cast={game.cast()}/>
    }
  }
}

pub view Today(game: Game) {
  evening = game.evening()

  <section class="today {evening.mood.name}">
    <h3><Icon name={weather(evening.mood)}/>{evening.mood.title}</h3>
    <p>{evening.note}</p>
  </section>

  // She greets you before tonight's characters have been chosen.
  <Nell>{game.tale.cast_on(game.night() - 1).fill(evening.greeting)}</Nell>
}

pub table weather(mood: Mood) -> icons.Drawing {
  :hard     => icons.cloud_rain
  :ordinary => icons.cloud_sun
  :good     => icons.sun
}

view ToldLine(beat: Beat, trouble: Trouble, cast: Cast) {
  reaction = nell.reaction(beat, trouble)

  <p class="line" class.changed={beat.reply is :accepts(_)}>{beat.line.words}</p>
  <Aside text={reaction.does}/>
  if not reaction.says.is_empty() { <Nell>{cast.fill(reaction.says)}</Nell> }
  if beat.reply is :accepts(change) {
    <Reasons is_accepted={true} change={change} day={calendar.day(trouble, beat.line.night)}/>
  }
}

view Interruption(correction: Correction, trouble: Trouble) {
  day = calendar.day(trouble, correction.tried.night)

  <p class="attempt"><del>{correction.tried.words}</del></p>
  <Nell>"{nell.protest(correction, day)} "<q>{correction.quote.words}</q></Nell>
  <Aside text={nell.after_protest(correction, trouble)}/>
  <Reasons is_accepted={false} change={correction.change} day={day}/>
}

view Reasons(is_accepted: Bool, change: Change, day: Day) {
  <p class="reasons" class.accepted={is_accepted}>
    <strong>
      if is_accepted { "She lets it in" } else { "She holds on" }
    </strong>
    <HeartRow hearts={change.hearts}/>
    <span>{nell.circumstances(change, day).join(", ")}</span>
  </p>
}
