// What's said once the light is off, and the one question that you may ask.
import icons { Icon }

import ../game { Game }
import ../people { Character, Person }
import ../play
import ../questions { Obstacle, Question, Topic }
import ../script/asking
import ./speech { Aside, Asked, Nell }

pub view LightsOut(game: Game) {
  night = game.night()

  <div class="dark-room">
    if game.whisper(night) is some(whisper) {
      <Aside text="You stay a minute in the dark. You think she's asleep, and then:"/>
      <Nell id="whisper">{whisper}</Nell>
    } else {
      <Aside text="She has turned to the wall. She had to put you right too often, and whatever she might have told you tonight, she keeps."/>
    }
    if game.unasked_idea(night) is some(idea) {
      <Aside text="You've got as far as the door."/>
      <Nell>{asking.suggestion(game.tale, idea)}</Nell>
    }
    if questions.asked_on(game.tale, night) is some(exchange) {
      <Asked tale={game.tale} exchange={exchange}/>
    } else if night == 1 {
      <p class="tip"><Icon name={icons.lightbulb}/>{asking.tip}</p>
    }
  </div>
}

type Menu = shut | subjects | people(Character)

// `children` is the way to go on without asking.
pub view Asking(game: Game, children: view()) {
  var menu = Menu.shut

  fn show(next: Menu) {
    if play.take_press() { @menu = next }
  }

  match @menu {
    :shut => {
      reasons = why_all_closed(game)
      if reasons is some(words) { <p class="closed">{words}</p> }
      <div class="button-row">
        if reasons is none {
          <button class="secondary" on.click={show(:subjects)}>"Ask her one thing"</button>
        }
        children()
      </div>
    }
    :subjects => <Picker title="What will you ask?" on.back={show(:shut)}>
      <Subjects game={game} on.guess={show(:people(value))}/>
    </Picker>
    :people(character) => <Picker
      title="{asking.guess_about(character, game.cast())}…"
      on.back={show(:shut)}
    >
      <People game={game} character={character}/>
    </Picker>
  }
}

fn obstacle(game: Game, question: Question) -> Obstacle? {
  questions.obstacle(game.tale, game.night(), question)
}

// What closes every guess about this character, if anything does.
fn obstacle_to_guessing(game: Game, character: Character) -> Obstacle? {
  found = Person.all.filter_map(person => obstacle(game, :guess(character, person)))
  if found.size == Person.all.size { found[0] } else { none }
}

// Returns none if there's anything that you can ask.
fn why_all_closed(game: Game) -> Text? {
  obstacles = Character.all.map(it => obstacle_to_guessing(game, it))
    + Topic.all.map(it => obstacle(game, :opinion(it)))
  var reasons = List<Text>()
  for found in obstacles {
    reason = asking.why_closed(try found, game.tale, game.night())
    if not reasons.has(reason) { reasons.push(reason) }
  }

  reasons.join(" ")
}

view Picker(title: Str, children: view(), on.back) {
  // This takes room from the words, which stay at their end. So once they've been laid out again,
  // go back to her whisper.
  task keep_whisper_in_view {
    for _ in 0..2 { _ = await Window.next_frame() }
    Window.scroll_into_view("whisper")
  }

  <div class="picker" role="group" aria-labelledby="question" on.keydown.escape={on.back()}>
    <div class="question">
      <h3 id="question">{title}</h3>

      // This has the focus, so that a held key can't spend the night's question.
      <button class="link back" autofocus on.click={on.back()}>"Never mind"</button>
    </div>
    children()
  </div>
}

view Subjects(game: Game, on.guess: Character) {
  <div class="choices pair">
    for character in Character.all {
      <Option
        game={game}
        label="Who is {game.cast().mention(character)} like?"
        caption="make a guess"
        closed_by={obstacle_to_guessing(game, character)}
        on.choose={on.guess(character)}
      />
    }
  </div>
  <div class="choices">
    for topic in Topic.all {
      <Option
        game={game}
        label={topic.part.title}
        caption="how should it go?"
        closed_by={obstacle(game, :opinion(topic))}
        on.choose={play.make(:ask(:opinion(topic)))}
      />
    }
  </div>
}

view People(game: Game, character: Character) {
  <div class="choices">
    for person in Person.all {
      <Option
        game={game}
        label={people.name(person)}
        caption={asking.description(person)}
        closed_by={obstacle(game, :guess(character, person))}
        on.choose={play.make(:ask(:guess(character, person)))}
      />
    }
  </div>
}

// One that's closed says why, in place of its caption.
view Option(game: Game, label: Str, caption: Str, closed_by: Obstacle?, on.choose) {
  <button class="plain choice" disabled={closed_by is not none} on.click={on.choose()}>
    <span class="label">
      if closed_by == :crossed_out { <s>{label}</s> } else { {label} }
    </span>
    <small>
      if closed_by is some(found) {
        {asking.why_closed(found, game.tale, game.night())}
      } else {
        {caption}
      }
    </small>
  </button>
}
