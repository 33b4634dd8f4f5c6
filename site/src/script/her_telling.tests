import random

import ../cast { Cast }
import ../details { Trouble }
import ../helpers/hearing { unheard_words }
import ../names { Animal }
import ./nell

// This parent is often stopped. Half of the changes are at random, and half go toward her trouble.
fn random_game(trouble: Trouble, seed: Int) -> Tale {
  var tale = Tale(trouble), rng = random.new(seed)
  while not tale.is_finished() {
    offers = Detail.all.filter(it => tale.is_offered(it))
    any_offer = offers[rng.below(offers.size)]
    usual = tale.last_time()?.detail else any_offer
    detail = match rng.below(8) {
      0 => any_offer
      1 => offers.last_where(it => it.speaks_to(trouble)) else usual
      else => usual
    }

    expect tale.tell(detail)
  }

  tale
}

// Your lines for this detail. One that she stopped is in a beat's reply, and so isn't among them.
fn told(tale: Tale, detail: Detail) -> List<Text> {
  tale.beats.filter(beat => beat.line.detail == detail).map(beat => beat.line.words)
}

fn suggested(tale: Tale, detail: Detail) -> List<Text> {
  ideas = tale.ideas.filter(idea => idea.detail == detail)
  ideas.map(idea => tale.cast_on(idea.night).fill(nell.suggestion(detail)))
}

// She may name any companion that you've told of.
fn companions(tale: Tale) -> List<Text> {
  found = Animal.all.filter(it => not told(tale, it.detail).is_empty())
  found.map(companion => Cast { companion }.fill("[companion]"))
}

// This tries every detail that came up in a game, and not just the six that she kept. Each is held
// to what was said of that detail, so the star in one line can't excuse the star in another.
test "her words for any detail come from what you told or she suggested in that game" {
  var were_told = Set<Detail>(), only_suggested = Set<Detail>(), unheard = Set<Text>()
  for seed in 0..150 {
    tale = random_game(Trouble.all[seed % Trouble.all.size], seed)
    for detail in Detail.all {
      heard = told(tale, detail) + suggested(tale, detail)
      if heard.is_empty() { continue }
      is_told = not told(tale, detail).is_empty()
      if is_told { were_told.add(detail) } else { only_suggested.add(detail) }

      said = line(tale, detail)
      expect not said.is_empty()
      extra = unheard_words(said, heard + companions(tale))
      if not extra.is_empty() {
        unheard.add(
          "{detail.name}, {if is_told { "told" } else { "suggested" }}: {extra.join(" ")}"
        )
      }
    }
  }

  // The games have to reach every detail in every way that she can come by it.
  expect Detail.all.filter(it => not were_told.has(it)) == []
  expect Detail.all.filter(it => not only_suggested.has(it) and not nell.suggestion(it).is_empty())
    == []
  expect unheard == Set()
}
