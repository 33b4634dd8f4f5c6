import test_tabs { BrowserTab, css }

import ../browsing { fortnight, open_game, press }
import ../details { Trouble }
import ../game { Game, Move, Save }
import ../hearing { unheard_words }
import ../retelling
import ../script/nell

with test_tabs

const her_wall = ".room"
const as_she_told_it = ".then-and-now figure:last-child"

// What a detail's drawing shows in that picture, and then what's written in it.
fn chalked(tab: BrowserTab, picture: Str, detail: Detail) -> List<Text> {
  drawing = "{picture} [data-detail={detail.name}]"
  unaccounted = "{drawing} > :not([data-thing]):not(text), {drawing} > * [data-thing]"
  expect tab.count(css(drawing)) == 1 and tab.count(css(unaccounted)) == 0

  things = List.filled_by(tab.count(css("{drawing} > g")), i => {
    tab.attribute(css("{drawing} > g:nth-of-type({i + 1})"), "data-thing") else panic("no name")
  })

  things + tab.texts(css("{drawing} text"))
}

// Looks at her story on the last night, on the morning's wall and in "As she told it".
fn in_her_pictures(trouble: Trouble, moves: List<Move>, look: fn(BrowserTab, Str)) {
  tab = open_game(trouble, moves + List.filled(6, Move.go_on))
  look(tab, her_wall)
  press(tab, "Say nothing, and wait")
  look(tab, her_wall)
  press(tab, "Tuck her in")
  look(tab, her_wall)
  look(tab, as_she_told_it)
}

// On a hard day she stops the three details of this boldness that touch her trouble, and so they
// come back as her ideas. The boldest are only on offer once the braver ones have been told.
fn all_stopped(trouble: Trouble, boldness: Int) -> List<Move> {
  braver = Detail.all.filter(it => it.theme == trouble and it.boldness == 1)
  if boldness == 1 {
    return fortnight(trouble, [], stopped: braver.map(it => (4, it)))
  }

  boldest = Detail.all.filter(it => it.answers(trouble))
  told: List<(Int, Detail)> = [(2, braver[2]), (3, braver[1]), (5, braver[0])]
  fortnight(trouble, told, stopped: boldest.map(it => (8, it)))
}

test "for an idea that you never told, she chalks only her suggestion and her signs" {
  set_time_limit(3m)

  // These are her manner, or are in every story.
  signs = "heart hearts crown tears shield eyes bubble house Nell"
  var seen = Set<Detail>(), unsaid = Set<Text>()
  for trouble in Trouble.all {
    for boldness in 1..=2 {
      moves = all_stopped(trouble, boldness)
      tale = Game.load(Save { trouble, moves }).tale
      untold = retelling.her_story(tale).map(it => it.detail).filter(it => not tale.has_told(it))
      in_her_pictures(trouble, moves, (tab, picture) => {
        for detail in untold {
          seen.add(detail)
          things = chalked(tab, picture, detail)
          expect things.any(it => it != "bubble" and it != "house")
          extra = unheard_words(things.join(" "), [nell.suggestion(detail), signs])
          if not extra.is_empty() { unsaid.add("{detail.name}: {extra.join(" ")}") }
        }
      })
    }
  }

  expect Detail.all.filter(it => seen.has(it)) == nell.can_suggest
  expect unsaid == Set()
}

test "she doesn't chalk a star for a lost something that you never told" {
  tab = open_game(:guilty, fortnight(:guilty, []) + List.filled(6, Move.go_on))
  expect tab.count(css("[data-detail=searching]")) == 1
  expect tab.count(css("[data-detail=searching] [d='{star(-16, 2, 36)}']")) == 0
}
