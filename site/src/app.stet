import widgets/dialog

import ./names { Names }
import ./picture/mural { ChalkFilter, Mural }
import ./picture/room { Room }
import ./play
import ./pose
import ./views/bedside { Bedside }
import ./wall

// Nothing writes the saved game but making a move, and beginning a new game.
claim never uses Storage.set except [play.make, play.begin]

// A game is only ever begun in place of another after the player has said yes to a question.
claim before play.begin(shown) { shown is none or dialog.confirm returned true }

// This is on the wall until the player begins.
const sample = wall.yours([:fox, :sea, :dragon, :watching, :wave, :light_on])

view Page() {
  if play.is_unsaved {
    <p class="unsaved" role="alert">"This game isn't being saved on this device."</p>
  }
  <main class="bedroom dark">
    <div class="picture">
      <Room nell={play.current.map(game => pose.of(game)) else :listening}>
        <ChalkFilter is_by_nell={play.current?.is_her_night() else false}/>
        <Mural
          marks={play.current.map(game => wall.marks(game)) else sample}
          names={play.current?.names() else Names()}
        />
      </Room>
    </div>
    <section class="bedside">
      if play.current is some(game) { <Bedside game={game}/> } else { <Welcome/> }
    </section>
  </main>
}

view Welcome() {
  <div class="words welcome">
    <h1>"Tell It Like " <em>"Last Time"</em></h1>
    <p>"Something is wrong at school, and Nell, who is six, won't say what."</p>
    <p>
      "What she wants is a story about a flying bed. She'll want the same one tomorrow, and she'll notice if you change it."
    </p>
    <p>"You have two weeks. Listen to what slips out, and change it a little at a time."</p>
  </div>
  <footer>
    if play.is_save_lost {
      <p class="lost-save" role="alert">
        "Your saved game couldn't be read, so this will be a new one."
      </p>
    }
    <button class="primary" autofocus on.click={play.begin(none)}>"Go upstairs"</button>
  </footer>
}
