// A record of the nights so far, in which the player can look for clues, or check a quotation.
import icons { Icon }
import widgets/dialog
import widgets/tabs

import ../calendar { Night, her_night, your_nights }
import ../game { Game }
import ../people { Character, Person }
import ../picture/mural { Thumbnail }
import ../play
import ../questions
import ../script/asking
import ../wall
import ./last_night { HerTelling, WhatSheTook }
import ./speech { Aside, Asked, Nell }

table Section | title: Str {
  clues       | "Clues"
  whos_who    | "Who's who"
  tellings    | "Tellings"
  advice      | "How it works"
}

pub view Notebook(game: Game, on.close) {
  var section = Section.clues

  fn start_over() {
    if await play.ask_to_begin("Start over?") { await on.close() }
  }

  <dialog.Sheet side={:right} class="notebook" aria-label="Notebook" on.close={on.close()}>
    <header>
      <h2>"Notebook"</h2>
      <button class="ghost icon" aria-label="Close" on.click={on.close()}>
        <Icon name={icons.x}/>
      </button>
    </header>
    <tabs.Tabs
      id="notebook"
      aria-label="Sections"
      items={Section.all}
      selected={@section}
      on.select={@section = value}
    >
      view label(tab) { {tab.title} }
    </tabs.Tabs>
    <tabs.Panel id="notebook">
      match @section {
        :clues => <Clues game={game}/>
        :whos_who => for character in Character.all { <WhoIs game={game} character={character}/> }
        :tellings => <Tellings game={game}/>
        :advice => {
          <Advice/>
          <button on.click={await start_over()}>"Start over"</button>
        }
      }
    </tabs.Panel>
  </dialog.Sheet>
}

view Clues(game: Game) {
  for night in reverse 1..=min(game.night(), your_nights) {
    <article>
      <NightTitle night={night}/>
      <Aside text={calendar.evening(game.tale.trouble, night).note}/>
      if game.whisper(night) is some(whisper) { <Nell>{whisper}</Nell> }
      if game.unasked_idea(night) is some(idea) {
        <Nell>{asking.suggestion(game.tale, idea)}</Nell>
      }
      if questions.asked_on(game.tale, night) is some(exchange) {
        <Asked tale={game.tale} exchange={exchange}/>
      }
    </article>
  }
}

view WhoIs(game: Game, character: Character) {
  tale = game.tale
  is_chosen = tale.beats.size > Int(character.part)
  known_on = questions.known_on(tale, character)
  stand_in = people.stand_in(tale.trouble, character)

  <article class="whos-who" data-character={character}>
    <h3>
      if is_chosen { {game.cast().title(character)} } else { {character.part.title} }
    </h3>
    if known_on is some(night) {
      <p class="known">
        "Known to be "<strong>{people.name(stand_in)}</strong>", since {calendar.full_name(night)}."
      </p>
    } else {
      <Aside text="You haven't worked out who this is."/>
    }
    <ul>
      for person in Person.all {
        name = people.name(person)
        is_crossed_out = questions.is_crossed_out(tale, character, person)
        if known_on is not none and person != stand_in and not is_crossed_out { continue }
        <li>
          if is_crossed_out { <s>{name}</s> } else { {name} }
          <small>
            " {asking.description(person)}{if is_crossed_out { ". She said no." } else { "" }}"
          </small>
        </li>
      }
    </ul>
  </article>
}

view Tellings(game: Game) {
  nights = min(game.nights_done(), your_nights)

  if nights == 0 {
    <Aside text="Each story will be written down here once the light is out."/>
  }
  if game.parts_retold() > 0 {
    <article>
      <NightTitle night={her_night}/>
      <HerTelling game={game}/>
      if game.has_talked() {
        <WhatSheTook game={game}>
          view heading(label) { <h4 class="taken-from">{label}</h4> }
        </WhatSheTook>
      }
    </article>
  }
  for night in reverse 1..=nights {
    beats = game.tale.beats_of(night)
    <article>
      <NightTitle night={night}/>
      <Thumbnail
        marks={wall.yours(beats.map(beat => beat.line.detail))}
        names={game.tale.names_on(night)}
      />
      for i, beat in beats key i {
        <p class="line" class.changed={beat.reply is :accepts(_)}>{beat.line.words}</p>
      }
    </article>
  }
}

view NightTitle(night: Night) {
  <h3>"Night {night}, {calendar.full_name(night)}"</h3>
}

view Advice() {
  <dl>
    <dt>"Listen"</dt>
    <dd>
      "The characters stand for someone. Work out what's wrong, and what she needs the story to say. You'll know when a change strikes home."
    </dd>
    <dt>"Ask one thing"</dt>
    <dd>
      "At lights out on nights 1 to 12 you may ask one question, unless she has turned to the wall. It costs no hearts and no room. Guess who a character is like, from her whispers. If you're wrong, she won't take a question the next night."
    </dd>
    <dt>"Ask what she thinks"</dt>
    <dd>
      "Once you know the danger, you can ask how the reason should go. The rescue needs the companion, and the ending needs both. What she wishes for counts as her idea. She won't say after a hard day, or if she has made a suggestion that night."
    </dd>
    <dt>"Mind the hearts"</dt>
    <dd>
      "They show how attached she is to last night's version. She loves a detail more each time she hears it."
    </dd>
    <dt>"Pick your night"</dt>
    <dd>
      "There's more room after a good day, and in a part that she asks about as you sit down. There's less in a part that she insists on."
    </dd>
    <dt>"Go gently"</dt>
    <dd>
      "A big leap asks a lot, and so does a second change in one night. If she has to correct you twice, she won't talk afterwards."
    </dd>
    <dt>"Give it time"</dt>
    <dd>
      "From the seventh night, a part that you've made braver can be made braver still. Most changes need two tellings to stick, and on night 14 she tells it herself."
    </dd>
  </dl>
}
