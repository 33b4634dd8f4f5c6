// These play all fourteen nights on the page, and hold it to the brief by what's on the screen.
import test_tabs { BrowserTab, css }

import ./details { Detail, Trouble }
import ./helpers/browsing { choose, hear_her_story, on_the_wall, open_game, press }
import ./helpers/hearing { unheard_words }
import ./helpers/moves { nights }
import ./script/nell

with test_tabs

// What a player with a good memory would have noticed.
data Memory {
  // The lines of each night so far.
  nights: List<List<Text>> = [],
  // The details that have been on the wall at the end of a story.
  details: Set<Text> = Set(),
  suggestions: List<Text> = [],
  corrections: Int = 0,
}

// This parent tries things almost at random, and is corrected a good deal.
fn tell_a_night(tab: BrowserTab, edit memory: Memory) {
  for part in 0..6 {
    labels = tab.texts(css(".choice .label"))
    usual = tab.texts(css("[data-kind=usual] .label")).first()
    turn = memory.nights.size * 7 + part * 5
    choose(tab, [
      if turn % 3 == 0 and usual is some(label) { label } else { labels[turn % labels.size] },
    ])
    if tab.count(css(".choice")) == 0 and not tab.is_visible("Turn out the light") {
      check_quotation(tab, memory)
      memory.corrections += 1
      press(tab, "Rub it out, and tell it her way")
    }
  }

  memory.nights.push(tab.texts(css(".line")))
  for name in on_the_wall(tab, "fresh") { memory.details.add(name) }
  press(tab, "Turn out the light")
  memory.suggestions += tab.texts(css(".nell"))[min(1, tab.count(css(".nell")))..]
  press(tab, "Good night, Nell")
}

const weekdays: List<Text> = [
  "Monday", "Tuesday", "Wednesday", "Thursday", "Friday", "Saturday", "Sunday",
]

// The words that she quotes have to be among those of the very night that she names.
fn check_quotation(tab: BrowserTab, memory: Memory) {
  protest = tab.texts(css(".nell")).last() else panic("she said nothing")
  quote = tab.texts(css("q")).last() else panic("she quoted nothing")
  named = if protest.contains("Last night you said") {
    some(memory.nights.size - 1)
  } else if weekdays.find_where(day => protest.contains("On the first {day} you said"))
      is some(day) {
    some(day)
  } else {
    List
      .filled_by(memory.nights.size, i => i)
      .last_where(i => protest.contains("On {weekdays[i % 7]} you said"))
  }

  expect memory.nights[named else panic("she named no night")].has(quote)
}

test "every quotation was really told, and her story has nothing from anywhere else" {
  set_time_limit(5m)
  tab = open_game(each(Trouble.all), [])
  var memory = Memory {}
  for _ in 1..=13 { tell_a_night(tab, edit memory) }
  expect memory.corrections > 15

  hear_her_story(tab)
  hers = on_the_wall(tab, "fresh")
  expect hers.size == 6
  for name in hers.filter(it => not memory.details.has(it)) {
    suggestion = nell.suggestion(Detail.from_name(name) else panic("no such detail"))
    expect memory.suggestions.any(said => matches_script(said, suggestion))
  }

  // The first thing that she says is her greeting.
  her_lines = tab.texts(css(".nell"))[1..].map(it => Text(it.trim_prefix("Nell: ")))
  heard = memory.nights.flat_map(it => it) + memory.suggestions
  expect her_lines.size == 6 and unheard_words(her_lines.join(" "), heard) == []
}

// Whether these are the script's words, with any characters in its blanks.
fn matches_script(said: Str, script: Str) -> Bool {
  script
    .replace("[companion]", "|")
    .replace("[danger]", "|")
    .split('|')
    .list()
    .all(it => said.contains(it))
}

test "no clicking about makes it panic" {
  set_time_limit(2m)
  open_game(:guilty, nights(each(1, 12))).run_random_steps(60)
}
