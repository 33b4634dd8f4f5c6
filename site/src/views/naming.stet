// Giving Fox, Bear or Owl a name.
import widgets/dialog

import ../game { Game }
import ../names { Animal, Names }
import ../play
import ../script/naming as script

// Any move closes the dialog, since it draws the choices afresh.
pub view OfferToName(game: Game) {
  var is_open = false

  fn show(next: Bool) {
    if play.take_press() { @is_open = next }
  }

  <button class="link offer" on.click={show(true)}>"Give a name"</button>
  if @is_open {
    <dialog.Dialog class="naming" aria-labelledby="naming" on.close={show(false)}>
      <div class="question">
        <h3 id="naming">"Who gets a name?"</h3>
        <button class="link back" on.click={show(false)}>"Never mind"</button>
      </div>
      <NameForm names={game.names()} usual={game.cast().companion}/>
    </dialog.Dialog>
  }
}

view NameForm(names: Names, usual: Animal) {
  var animal = usual
  var typed = ""
  var complaint = ""

  // A refused name changes nothing, but it still brings a tab that's behind up to date.
  fn give(name: Str) {
    @complaint = names.refusal(@animal, name).map(it => script.why_refused(it)) else ""
    play.make(:name(@animal, name))
  }

  <div class="choices" role="group" aria-labelledby="naming">
    for other in Animal.all {
      <button
        class="plain choice"
        aria-pressed={other == @animal}
        on.click={
          @animal = other
          @complaint = ""
        }
      >
        <span class="label">{names.word_for(other)}</span>
        <small>"the {other.name}"</small>
      </button>
    }
  </div>
  <form on.submit={give(@typed)}>
    <label>
      "A name for the {@animal.name}"
      <input
        autofocus
        autocomplete="off"
        spellcheck="false"
        aria-describedby="complaint"
        aria-invalid={not @complaint.is_empty()}
        value={edit @typed}
        on.input={@complaint = ""}
      />
    </label>
    <p id="complaint" role="alert">{@complaint}</p>
    <div class="button-row">
      if names.is_named(@animal) {
        <button type="button" class="secondary" on.click={give(@animal.usual_word)}>
          "Clear the name"
        </button>
      }
      <button class="primary">"Use this name"</button>
    </div>
  </form>
}
