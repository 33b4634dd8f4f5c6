// The ways in which you could tell the next part.
import icons { Icon }

import ../beats { attachment }
import ../calendar
import ../details { Detail, Part }
import ../game { Game }
import ../play
import ../script/parent
import ../temper { Day, Step }
import ./naming { OfferToName }
import ./speech { HeartRow }
import ./transcript { weather }

pub view Choices(game: Game) {
  tale = game.tale
  last = tale.last_time()?.detail
  offers = Detail.all.filter(detail => tale.is_offered(detail))

  <div class="question">
    <h3 id="question">{game.cast().fill(parent.question(tale.next_part()))}</h3>
    if tale.is_time_for_names() { <OfferToName game={game}/> }
    if last is some(usual) { <HeartRow hearts={attachment(tale.beats, usual)}/> }
  </div>
  <Outlook day={calendar.day(tale.trouble, game.night())} part={tale.next_part()}/>
  <div class="choices" role="group" aria-labelledby="question">
    for detail in offers {
      <Choice
        label={game.cast().fill(parent.label(detail))}
        is_usual={last == detail}
        step={last.map(usual => tale.step(usual, detail))}
        has_focus={detail == (last else offers[0])}
        on.choose={play.make(:tell(detail))}
      />
    }
  </div>
  if last is not none {
    <button class="link rest" on.click={play.make(:tell_the_rest)}>
      if tale.is_between_stories() {
        "Tell it all like last time"
      } else {
        "Tell the rest like last time"
      }
    </button>
  }
}

// The day's card has scrolled away by the time that it matters.
view Outlook(day: Day, part: Part) {
  <p class="outlook {day.mood.name}">
    <Icon name={weather(day.mood)}/>
    <span>{day.mood.title}</span>
    if day.focus == :wonders(part) { <span class="curious">"She's curious about this part"</span> }
    if day.focus == :clings(part) { <span class="clinging">"She's clinging to this part"</span> }
  </p>
}

// `step` is none on the first night, when there's nothing to change.
view Choice(label: Str, is_usual: Bool, step: Step?, has_focus: Bool, on.choose) {
  kind = if is_usual { "usual" } else { step?.name else "first" }

  <button class="plain choice" data-kind={kind} autofocus={has_focus} on.click={on.choose()}>
    <span class="label">{label}</span>
    if step is some(size) {
      <small>
        if is_usual { "like last time" } else { {caption(size)} }
      </small>
    }
  </button>
}

table caption(step: Step) -> Str {
  :her_idea => "her idea"
  :small    => "small change"
  :big      => "big leap"
}
