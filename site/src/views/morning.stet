// The end: what came of it, and who everybody was.
import ../details { Trouble, lesson_parts }
import ../game { Game }
import ../people { Character }
import ../picture/mural { Thumbnail }
import ../retelling
import ../script/morning as script
import ../cast { Cast }
import ../wall

pub view Morning(game: Game) {
  trouble = game.tale.trouble
  story = retelling.her_story(game.tale)
  details = story.map(piece => piece.detail)
  taught = details.filter(detail => lesson_parts.has(detail.part))
  needs_met = retelling.needs_met(story, trouble)

  <h3 class="outcome">{script.title(needs_met)}</h3>
  <p class="line">{taught.map(detail => Text(script.sentence(detail, trouble))).join(" ")}</p>
  <div class="then-and-now">
    <figure>
      <Thumbnail marks={wall.yours(game.tale.beats_of(1).map(beat => beat.line.detail))}/>
      <figcaption>"As you first told it"</figcaption>
    </figure>
    <figure>
      <Thumbnail marks={wall.hers(game.tale)}/>
      <figcaption>"As she told it"</figcaption>
    </figure>
  </div>
  <WhoWasWho cast={Cast.of(details)} trouble={trouble}/>
  <p class="aside needs">
    "Her story held {needs_met} of the 3 things that she most needed to hear."
  </p>
}

view WhoWasWho(cast: Cast, trouble: Trouble) {
  <section class="today who">
    for character in Character.all {
      person = people.stand_in(trouble, character)
      <p>
        "{cast.title(character)} was "
        <strong>{people.name(person)}</strong>
        ", {script.role(person)}."
      </p>
    }
  </section>
}
