// The end: what came of it, and who everybody was.
import ../calendar
import ../details { Detail, Trouble, boldest, lesson_parts }
import ../game { Game }
import ../people { Character }
import ../picture/mural { Thumbnail }
import ../questions
import ../retelling
import ../script/morning as script
import ../script/parent
import ../tale { Tale }
import ../cast { Cast }
import ../wall

pub view Morning(game: Game) {
  trouble = game.tale.trouble
  story = retelling.her_story(game.tale)
  details = story.map(piece => piece.detail)
  taught = details.filter(detail => lesson_parts.has(detail.part))
  needs_met = retelling.needs_met(story, trouble)

  <h3 class="outcome">{script.title(needs_met)}</h3>
  <p class="line">{taught.map(detail => Text(script.sentence(detail, trouble))).join(" ")}</p>
  <div class="then-and-now">
    <figure>
      <Thumbnail
        marks={wall.yours(game.tale.beats_of(1).map(beat => beat.line.detail))}
        names={game.tale.names_on(1)}
      />
      <figcaption>"As you first told it"</figcaption>
    </figure>
    <figure>
      <Thumbnail marks={wall.hers(game.tale)} names={game.names()}/>
      <figcaption>"As she told it"</figcaption>
    </figure>
  </div>
  <WhoWasWho cast={retelling.her_cast(game.tale)} tale={game.tale}/>
  <p class="aside needs">
    "Her story held {needs_met} of the 3 things that she most needed to hear."
  </p>
  <dl class="needed">
    for detail in taught { <Need had={detail} trouble={trouble}/> }
  </dl>
}

view WhoWasWho(cast: Cast, tale: Tale) {
  <section class="who">
    for character in Character.all {
      person = people.stand_in(tale.trouble, character)
      name = people.name(person)
      <p>"{cast.title(character)} was "<strong>{name}</strong>", {script.role(person)}."</p>
      if questions.known_on(tale, character) is some(night) {
        <small class="found">"You worked out {name} on {calendar.full_name(night)}."</small>
      } else {
        <small>"You never worked out {name}."</small>
      }
    }
  </section>
}

// What she needed from one part, beside the detail that her story had there.
view Need(had: Detail, trouble: Trouble) {
  progress = retelling.progress(had, trouble)

  <div data-progress={progress}>
    <dt>{parent.label(boldest(trouble, had.part))}</dt>
    <dd>
      match progress {
        :whole_way => "Her story had it."
        :first_step => "Her story had its first step, “{parent.label(had)}”."
        :neither => "Her story had neither it nor its first step."
      }
    </dd>
  </div>
}
