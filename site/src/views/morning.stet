// The end: what came of it, and who everybody was.
import ../details { Trouble, lesson_parts }
import ../game { Game }
import ../picture/mural { Thumbnail }
import ../retelling
import ../script/lessons
import ../script/morning as script
import ../cast { Cast }
import ../wall

pub view Morning(game: Game) {
  trouble = game.tale.trouble
  story = retelling.her_story(game.tale)
  details = story.map(piece => piece.detail)
  taught = details.filter(detail => lesson_parts.has(detail.part))
  needs_met = retelling.needs_met(story, trouble)

  <h3 class="outcome">{script.title(needs_met)}</h3>
  <p class="line">{taught.map(detail => Text(script.sentence(detail, trouble))).join(" ")}</p>
  <div class="then-and-now">
    <figure>
      <Thumbnail marks={wall.yours(game.tale.beats_of(1).map(beat => beat.line.detail))}/>
      <figcaption>"As you first told it"</figcaption>
    </figure>
    <figure>
      <Thumbnail marks={wall.hers(game.tale)}/>
      <figcaption>"As she told it"</figcaption>
    </figure>
  </div>
  <WhoWasWho cast={Cast.of(details)} trouble={trouble}/>
  <p class="aside needs">
    "Her story held {needs_met} of the 3 things that she most needed to hear."
  </p>
}

view WhoWasWho(cast: Cast, trouble: Trouble) {
  people = lessons.stand_ins(trouble)

  <section class="today who">
    <p>{cast.fill("[companion] was ")}<strong>{people.friend}</strong>", {people.friend_is}."</p>
    <p>{cast.fill("[Danger] was ")}<strong>{people.other}</strong>", {people.other_is}."</p>
  </section>
}
