// A record of the nights so far, in which the player can look for clues, or check a quotation.
import icons { Icon }
import widgets/dialog
import widgets/tabs

import ../calendar { Night, your_nights }
import ../game { Game }
import ../picture/mural { Thumbnail }
import ../play
import ../script/nell
import ../wall
import ./speech { Aside, Nell }

table Section | title: Str {
  clues       | "Clues"
  tellings    | "Tellings"
  advice      | "How it works"
}

pub view Notebook(game: Game, on.close) {
  var section = Section.clues

  fn start_over() {
    // Another tab may play on while the question is open.
    shown = copy play.saved
    detail = "These nights will be forgotten, and something different will be wrong at school."
    if await dialog.confirm(
      "Start over?",
      detail: detail,
      accept: "Forget these nights",
      is_destructive: true,
    ) {
      play.begin(shown)
      await on.close()
    }
  }

  <dialog.Sheet side={:right} class="notebook" aria-label="Notebook" on.close={on.close()}>
    <header>
      <h2>"Notebook"</h2>
      <button class="ghost icon" aria-label="Close" on.click={on.close()}>
        <Icon name={icons.x}/>
      </button>
    </header>
    <tabs.Tabs
      id="notebook"
      aria-label="Sections"
      items={Section.all}
      selected={@section}
      on.select={@section = value}
    >
      view label(tab) { {tab.title} }
    </tabs.Tabs>
    <tabs.Panel id="notebook">
      match @section {
        :clues => <Clues game={game}/>
        :tellings => <Tellings game={game}/>
        :advice => {
          <Advice/>
          <button on.click={await start_over()}>"Start over"</button>
        }
      }
    </tabs.Panel>
  </dialog.Sheet>
}

view Clues(game: Game) {
  for night in reverse 1..=min(game.night(), your_nights) {
    <article>
      <NightTitle night={night}/>
      <Aside text={calendar.evening(game.tale.trouble, night).note}/>
      if game.whisper(night) is some(whisper) { <Nell>{whisper}</Nell> }
      if game.idea(night) is some(idea) {
        <Nell>{game.tale.cast_on(night).fill(nell.suggestion(idea.detail))}</Nell>
      }
    </article>
  }
}

view Tellings(game: Game) {
  nights = min(game.nights_done(), your_nights)

  if nights == 0 {
    <Aside text="Each story will be written down here once the light is out."/>
  }
  for night in reverse 1..=nights {
    beats = game.tale.beats_of(night)
    <article>
      <NightTitle night={night}/>
      <Thumbnail marks={wall.yours(beats.map(beat => beat.line.detail))}/>
      for i, beat in beats key i {
        <p class="line" class.changed={beat.reply is :accepts(_)}>{beat.line.words}</p>
      }
    </article>
  }
}

view NightTitle(night: Night) {
  <h3>"Night {night}, {calendar.full_name(night)}"</h3>
}

view Advice() {
  <dl>
    <dt>"Listen"</dt>
    <dd>
      "The characters stand for someone. Work out what's wrong, and what she needs the story to say. You'll know when a change strikes home."
    </dd>
    <dt>"Mind the hearts"</dt>
    <dd>
      "They show how attached she is to last night's version. She loves a detail more each time she hears it."
    </dd>
    <dt>"Pick your night"</dt>
    <dd>
      "There's more room after a good day, and in a part that she asks about as you sit down. There's less in a part that she insists on."
    </dd>
    <dt>"Go gently"</dt>
    <dd>
      "A big leap asks a lot, and so does a second change in one night. If she has to correct you twice, she won't talk afterwards."
    </dd>
    <dt>"Give it time"</dt>
    <dd>
      "From the seventh night, a part that you've made braver can be made braver still. Most changes need two tellings to stick, and on night 14 she tells it herself."
    </dd>
  </dl>
}
