// The words of one night, with whatever you can do next below them.
import icons { Icon }
import widgets/dialog

import ../calendar { her_night }
import ../details { part_count }
import ../game { Game }
import ../play
import ./choices { Choices }
import ./last_night { HerTelling, WhatSheTook }
import ./lights_out { Asking, LightsOut }
import ./morning { Morning }
import ./notebook { Notebook }
import ./transcript { Today, Transcript }

pub view Bedside(game: Game) {
  // A conversation scrolls to its end at every move, but the last two pages are read from the top.
  is_conversation = not game.has_talked()

  <header>
    <Heading night={game.night()} is_over={game.stage == :morning}/>
    <Tools game={game}/>
  </header>
  <div
    class="words"
    role="log"
    tabindex="0"
    aria-label="Tonight"
    key={(game.night(), game.has_talked(), game.stage == :morning)}
    follow={if is_conversation { play.moves_made }}
  >
    match game.stage {
      :telling | :interrupted | :told => <Transcript game={game}/>
      :lights_out => <LightsOut game={game}/>
      :listening(_) => {
        <Today game={game}/>
        <HerTelling game={game}/>
      }
      :talking => <WhatSheTook game={game}>
        view heading(label) { <h3 class="taken-from">{label}</h3> }
      </WhatSheTook>
      :morning => <Morning game={game}/>
    }
  </div>

  // The key starts the focus afresh.
  <footer key={play.moves_made}>
    match game.stage {
      :telling => <Choices game={game}/>
      :interrupted => <GoOn label="Rub it out, and tell it her way"/>
      :told => <GoOn label="Turn out the light"/>
      :lights_out => <Asking game={game}><GoOn label="Good night, Nell"/></Asking>
      :listening(_) => <GoOn label={prompt(game.parts_retold())}/>
      :talking => <GoOn label="Tuck her in"/>
      :morning => <button class="primary" on.click={await play.ask_to_begin("Begin again?")}>
        "Begin again, with a different trouble"
      </button>
    }
  </footer>
}

// What you can do while she tells it.
fn prompt(parts_retold: Int) -> Str {
  if parts_retold == 0 { return "Sit in the listening place" }
  if parts_retold < part_count { "And then?" } else { "Say nothing, and wait" }
}

view Heading(night: calendar.Night, is_over: Bool) {
  <div>
    if is_over {
      <h2>"Monday "<small>"at the school gate"</small></h2>
    } else {
      <h2>"{calendar.weekday(night)} "<small>"night {night} of {her_night}"</small></h2>
    }
    <div class="nights" aria-hidden="true">
      for other in 1..=her_night {
        <i class.past={other < night} class.tonight={other == night}></i>
      }
    </div>
  </div>
}

view Tools(game: Game) {
  var is_reading = false

  <div class="tools">
    <button class="ghost" on.click={@is_reading = true}>
      <Icon name={icons.notebook_pen}/>"Notebook"
    </button>
  </div>
  if @is_reading { <Notebook game={game} on.close={@is_reading = false}/> }
  <dialog.ConfirmDialog/>
}

view GoOn(label: Str) {
  <button class="primary" autofocus on.click={play.make(:go_on)}>{label}</button>
}
