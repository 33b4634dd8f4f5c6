import test_tabs { BrowserTab, css }

import ../details { Trouble }
import ../game { Game, Save }
import ../helpers/browsing { choose, last_said, on_the_wall, open_at, open_game, press }
import ../helpers/hearing { unheard_words }
import ../helpers/moves { fortnight }
import ../ideas
import ../retelling
import ../script/nell

with test_tabs

const the_wall = ".room"
const as_she_told_it = ".then-and-now figure:last-child"

// What a detail's drawing shows in that picture, and then what's written in it.
fn chalked(tab: BrowserTab, picture: Str, detail: Detail) -> List<Text> {
  drawing = "{picture} [data-detail={detail.name}]"
  unaccounted = "{drawing} > :not([data-thing]):not(text), {drawing} > * [data-thing]"
  expect tab.count(css(drawing)) == 1 and tab.count(css(unaccounted)) == 0

  things = List.filled_by(tab.count(css("{drawing} > g")), i => {
    tab.attribute(css("{drawing} > g:nth-of-type({i + 1})"), "data-thing") else panic("no name")
  })

  things + tab.texts(css("{drawing} text"))
}

// Looks at her story on the last night, on the morning's wall and in "As she told it".
fn in_her_pictures(save: Save, look: fn(BrowserTab, Str)) {
  tab = open_at(:her_line(:ending), save)
  look(tab, the_wall)
  press(tab, "Say nothing, and wait")
  look(tab, the_wall)
  press(tab, "Tuck her in")
  look(tab, the_wall)
  look(tab, as_she_told_it)
}

// On a hard day she stops the three details of this boldness that touch her trouble, and so they
// come back as her ideas. The boldest are only on offer once the braver ones have been told.
fn all_stopped(trouble: Trouble, boldness: Int) -> Save {
  braver = Detail.all.filter(it => it.theme == trouble and it.boldness == 1)
  if boldness == 1 {
    return fortnight(trouble, [], stopped: braver.map(it => (4, it)))
  }

  boldest = Detail.all.filter(it => it.answers(trouble))
  told: List<(Int, Detail)> = [(2, braver[2]), (3, braver[1]), (5, braver[0])]
  fortnight(trouble, told, stopped: boldest.map(it => (8, it)))
}

test "for an idea that you never told, she chalks only her suggestion and her signs" {
  set_time_limit(3m)

  // These are her manner, or are in every story.
  signs = "heart hearts crown tears shield eyes bubble house Nell"
  var seen = Set<Detail>(), unsaid = Set<Text>()
  for trouble in Trouble.all {
    for boldness in 1..=2 {
      save = all_stopped(trouble, boldness)
      tale = Game.load(save).tale
      untold = retelling.her_story(tale).map(it => it.detail).filter(it => not tale.has_told(it))
      in_her_pictures(save, (tab, picture) => {
        for detail in untold {
          seen.add(detail)
          things = chalked(tab, picture, detail)
          expect things.any(it => it != "bubble" and it != "house")
          extra = unheard_words(things.join(" "), [nell.suggestion(detail), signs])
          if not extra.is_empty() { unsaid.add("{detail.name}: {extra.join(" ")}") }
        }
      })
    }
  }

  expect Detail.all.filter(it => seen.has(it)) == nell.can_suggest
  expect unsaid == Set()
}

test "once you've told an idea of hers, she chalks what you did" {
  set_time_limit(3m)
  trouble = each(Trouble.all)
  place = ideas.her_place(trouble)
  braver = Detail.all.filter(it => it.theme == trouble and it.boldness == 1)
  told: List<(Int, Detail)> = [(5, place), (6, braver[0]), (10, braver[1]), (13, braver[2])]
  save = fortnight(trouble, told, stopped: braver.map(it => (4, it)))
  details = told.map(it => it.1)

  notebook = open_at(:her_greeting, save)
  for label in ["Notebook", "Tellings"] { notebook.click(label) }
  yours = details.map(it => chalked(notebook, ".notebook article:first-child", it))
  notebook.close()
  in_her_pictures(save, (tab, picture) => {
    expect details.map(it => chalked(tab, picture, it)) == yours
  })
}

test "with no changes she chalks no star, but does chalk the torch that she suggested" {
  in_her_pictures(fortnight(:guilty, []), (tab, picture) => {
    expect chalked(tab, picture, :searching) == ["bubble", "eyes looking", "?"]
    expect not has_your_star(tab, picture)
    expect chalked(tab, picture, :peek) == ["Nell", "torch"]
  })
}

fn has_your_star(tab: BrowserTab, picture: Str) -> Bool {
  tab.count(css("{picture} [data-detail=searching] [d='{star(-16, 2, 36)}']")) > 0
}

test "she chalks your star if you told it once, and then dropped it" {
  save = fortnight(:guilty, [(2, :searching), (3, :wicked)])
  in_her_pictures(save, (tab, picture) => { expect has_your_star(tab, picture) })
  last_night = open_at(:her_line(:reason), save)
  expect last_said(last_night) == "And it was looking and looking for its star."
}

const mended_star: List<Text> = ["house", "star", "mended cracks", "shine"]

test "the stars that she stopped are in your chalk, and not in hers" {
  save = fortnight(:guilty, [(2, :searching), (6, :letter)], stopped: [(8, :sad), (8, :mend)])
  eighth = open_at(:choosing(8, :companion), save)
  choose(eighth, ["Fox", "Over the sea", "The Dragon", "It's sad, not angry"])
  expect on_the_wall(eighth, "refused") == ["sad"]
  expect chalked(eighth, the_wall, :sad) == ["bubble", "broken star"]
  press(eighth, "Rub it out, and tell it her way")
  choose(eighth, ["She hides", "They go back to help"])
  expect on_the_wall(eighth, "refused") == ["mend"]
  expect chalked(eighth, the_wall, :mend) == mended_star
  eighth.close()

  in_her_pictures(save, (tab, picture) => {
    expect chalked(tab, picture, :sad) == ["bubble", "heart", "tears"]
    expect chalked(tab, picture, :mend) == ["house", "mended heart", "us"]
  })

  sources = open_at(:her_line(:ending), save).texts(css(".source"))
  expect sources[3] == "Her own idea, from the second Tuesday"
  expect sources[5] == "Her own idea, from the second Wednesday"
}

test "she chalks the mended star if she stopped it, but let you tell it later" {
  save = fortnight(:guilty, [(6, :letter), (9, :mend), (10, :letter)], stopped: [(8, :mend)])
  in_her_pictures(save, (tab, picture) => { expect chalked(tab, picture, :mend) == mended_star })
}

test "the chalk Nell has her buns, on the bed and at home" {
  tab = open_game(:guilty, [])
  expect tab.count(css(".mural .buns")) == 1
  choose(tab, ["Fox", "Over the sea", "The Dragon", "It's just wicked", "They fly away"])
  choose(tab, [each("Just the two of them", "It was all a dream")])
  expect tab.count(css(".mural .buns")) == 2
}
