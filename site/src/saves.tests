// A save holds only moves, so a change to a rule, a day or a line would rewrite a player's past.
// golden/ has a whole saved game for each trouble, and what happened when it was played. If one of
// these fails, the change would do that to real games: don't just write the files again.
import json
import test_tabs { css, open_blank_tab }

import ./details { Detail, Trouble }
import ./game { Game, Move, Save }
import ./helpers/bookmark { store_game, store_text, stored_text }
import ./helpers/browsing {
  ask, choose, everybody, last_said, look_at_questions, next_night, open_at, open_game, press,
}
import ./helpers/moves { nights, until_dark }
import ./retelling
import ./script/nell
import ./tale { Tale }

const golden = embed "golden/"

fn file(name: Str) -> Text {
  (_, bytes) = golden.first_where(it => it.0 == name) else panic("there's no golden/{name}")
  bytes.utf8_lossy()
}

fn old_save(trouble: Trouble) -> Save { json.decode<Save>(file("{trouble.name}.json")) }

fn old_history(trouble: Trouble) -> List<Text> {
  file("{trouble.name}.txt").lines().map(line => Text(line))
}

// A line that's word for word the same as the night before is left out.
fn history_of(tale: Tale) -> List<Text> {
  var history = List<Text>()
  for night in 1..=13 {
    history.push("Night {night}")
    night_before = tale.beats_of(max(night - 1, 1)).map(beat => beat.line.words)
    for beat in tale.beats_of(night) {
      if beat.reply is :corrects(correction) {
        history.push("  stopped: {correction.tried.words}")
        history.push("  quoted: {correction.quote.words} ({correction.quote.night})")
      }

      if night == 1 or not night_before.has(beat.line.words) {
        verb = if beat.reply is :accepts(_) { "accepted" } else { "told" }
        history.push("  {verb}: {beat.line.words}")
      }
    }

    for idea in tale.ideas.filter(it => it.night == night) {
      history.push("  suggested: {tale.cast_on(night).fill(nell.suggestion(idea.detail))}")
    }
  }

  history.push("Night 14")
  for piece in retelling.her_story(tale) {
    history.push("  {piece.source.name}: {piece.detail.name} ({piece.night})")
  }

  history
}

test "an old save replays to the same answers, quotations, suggestions and last story" {
  trouble = each(Trouble.all)
  save = old_save(trouble)
  var game = Game.load(Save { trouble })
  for move in save.moves { expect game.play(move) }
  expect game.stage == :listening(0)
  expect history_of(Game.load(save).tale) == old_history(trouble)
}

test "with names, an old save has the same history, and a name wherever its animal's word was" {
  trouble = each(Trouble.all)
  naming: List<Move> = [:name(:fox, "Pickle"), :name(:bear, "Zoë"), :name(:owl, "Hoot")]
  game = Game.load(Save { trouble, moves: naming + old_save(trouble).moves })
  expect history_of(game.tale) == old_history(trouble)
    .map(line => line.replace("Fox", "Pickle").replace("Bear", "Zoë").replace("Owl", "Hoot"))
}

test "between them, the old saves have every line and every suggestion" {
  tales = Trouble.all.map(trouble => Game.load(old_save(trouble)).tale)
  for detail in Detail.all {
    expect tales.any(tale => tale.has_told(detail))
    expect tales.any(tale => tale.has_suggested(detail)) == not nell.suggestion(detail).is_empty()
  }
}

fn said(trouble: Trouble, verb: Str) -> List<Text> {
  old_history(trouble).filter_map(line => line.strip_prefix("  {verb}: ").map(it => Text(it)))
}

test "the page opens an old save with the same changes and suggestions in its notebook"
    with test_tabs {
  trouble = each(Trouble.all)
  tab = open_blank_tab()
  store_text(tab, `{"save":` + file("{trouble.name}.json") + `}`)
  tab.visit("/")
  expect tab.is_visible("Sit in the listening place")
  tab.click("Notebook")
  clues = tab.texts(css(".notebook .nell"))
  expect said(trouble, "suggested").all(words => clues.has("Nell: {words}"))
  tab.click("Tellings")
  expect tab.texts(css(".notebook .changed")).sorted() == said(trouble, "accepted").sorted()
}

// The proof that her ideas are shown ends at `Game.idea`. This takes each of them on to the screen.
test "every suggestion is the last thing that she says at lights out on its night" with test_tabs {
  set_time_limit(2m)
  trouble = each(Trouble.all)
  moves = old_save(trouble).moves
  tab = open_game(trouble, [])
  var game = Game.load(Save { trouble }), shown = List<Text>()
  for i, move in moves {
    game.play(move)
    if game.stage != :lights_out or game.idea(game.night()) is none { continue }
    store_game(tab, trouble, moves[..i])
    tab.reload()
    press(tab, "Turn out the light")
    shown.push(last_said(tab))
  }

  expect shown == said(trouble, "suggested")
}

// The page wrote this before it had questions.
const fifth_lights_out = `{"save":{"trouble":"guilty","moves":[{"tell":"fox"},{"tell":"sea"},{"tell":"dragon"},{"tell":"wicked"},{"tell":"hide"},{"tell":"dream"},"go_on","go_on","tell_the_rest","go_on","go_on","tell_the_rest","go_on","go_on","tell_the_rest","go_on","go_on","tell_the_rest","go_on"]}}`

test "an old save at lights out has its past, with nobody known and every guess open"
    with test_tabs {
  tab = open_blank_tab()
  store_text(tab, fifth_lights_out)
  tab.visit("/")
  for character in ["Fox", "the Dragon"] {
    expect look_at_questions(tab, ["Who is {character} like?"]) == everybody
  }

  tab.click("Notebook")
  expect tab.texts(css(".notebook .nell, .notebook .you")) == [
    "Nell: The Dragon had a thing on its desk that snowed. It hasn't now.",
    "Nell: The Dragon thinks I'm one of the good ones.",
    "Nell: Fox isn't allowed out at playtime this week. Nor is Sam. It's going round.",
    "Nell: Tomorrow the bed could go where they grow umbrellas. In fields.",
    "Nell: The Dragon has glasses on a string. It looks at everybody over the top, one at a time.",
    "Nell: Fox didn't do anything, you know. Fox was only standing there.",
  ]
  tab.click("Who's who")
  expect tab.count(css(".whos-who li")) == 12 and tab.count(css(".known, .whos-who s")) == 0
}

test "a game that's already saved opens where it was, with the words that were said in it"
    with test_tabs {
  tab = open_game(:guilty, [])
  first_night = `{"tell":"fox"},{"tell":"sea"},{"tell":"dragon"},{"tell":"wicked"},{"tell":"hide"},{"tell":"dream"}`
  later_nights = `,"go_on","go_on","tell_the_rest"`.repeat(5)
  moves = `[` + first_night + later_nights + `,"go_on","go_on",{"tell":"fox"}]`
  store_text(tab, `{"save":{"trouble":"guilty","moves":` + moves + `}}`)
  tab.reload()
  expect tab.texts(css("h2")) == ["Sunday night 7 of 14"]
    and tab.is_visible("Where does the bed go?")
  tab.click("Notebook")
  expect tab.texts(css(".notebook .nell"))[1]
    == "Nell: What if the Dragon has lost something, and it's only looking?"
  tab.click("Tellings")
  story: List<Text> = [
    "One night Nell's bed floated out of the window, with Fox at the end of it, doing the steering.",
    "They flew over the sea, so low that a whale blew spray on the sheets.",
    "Then out from behind the moon came the Dragon, with smoke in its teeth.",
    "The Dragon was wicked, right down to the bottom, and nothing could be done about it.",
    "So Nell hid under the quilt, and kept very quiet until the Dragon had gone by.",
    "Then Nell woke up, and it was all a dream, so none of it counted. The end.",
  ]
  expect tab.texts(css(".notebook .line")) == List.filled(6, story).flat_map(it => it)
}

test "a finished old save opens at the school gate, with the same count" with test_tabs {
  tab = open_at(:morning, old_save(:guilty))
  expect tab.has_text(css(".needs"), "held 3 of") and tab.is_visible("She tells it her own way")
  expect tab.texts(css(".needed dd")) == List.filled(3, Text("Her story had it."))
  expect tab.texts(css(".who small"))
    == ["You never worked out Sam.", "You never worked out Mr Bell."]
}

test "questions are saved as moves, and her answers are the same after a reload" with test_tabs {
  tab = open_game(:guilty, until_dark(1))
  ask(tab, ["Who is the Dragon like?", "Mr Bell"])
  next_night(tab)
  ask(tab, ["The reason"])
  stored = stored_text(tab) else panic("nothing is saved")
  expect stored.ends_with(
    `{"ask":{"guess":["danger","mr_bell"]}},"go_on","tell_the_rest","go_on",{"ask":{"opinion":"reason"}}]}}`
  )
  before = tab.screen()
  tab.reload()
  expect tab.screen() == before
}

test "a reload in the middle of a correction doesn't undo it" with test_tabs {
  tab = open_game(:left_out, nights(3))
  choose(tab, ["Owl"])
  before = tab.screen()
  tab.reload()
  expect tab.screen() == before and tab.is_visible("Rub it out, and tell it her way")
}
