// Steps that the page tests share.
import test_tabs { BrowserTab, css, open_blank_tab, wait }

import ../details { Detail, Part, Trouble }
import ../game { Move, Save }
import ./bookmark { store_game }
import ./moves { Point, until }

pub fn open_game(trouble: Trouble, moves: List<Move>) -> BrowserTab {
  tab = open_blank_tab()
  store_game(tab, trouble, moves)
  tab.visit("/")
  tab
}

pub fn open_at(point: Point, save: Save) -> BrowserTab {
  open_game(save.trouble, until(point, save))
}

// These wait as a reader would, since the page ignores a click that comes straight after another.
pub fn press(tab: BrowserTab, button: Str) {
  tab.click(button)
  wait(400ms)
}

pub fn choose(tab: BrowserTab, labels: [Str]) {
  for label in labels {
    tab.click(css(".choice .label", text: label))
    wait(400ms)
  }
}

pub fn last_said(tab: BrowserTab) -> Text {
  said = tab.texts(css(".words .nell")).last() else panic("she has said nothing")
  said.strip_prefix("Nell: ") else panic("a screen reader isn't told who's speaking")
}

// What a screen reader is told of the picture of Nell.
pub fn how_she_looks(tab: BrowserTab) -> Text? { tab.attribute(css(".furniture"), "aria-label") }

// The names of the details that are on the bedroom wall with this finish, in the story's order.
pub fn on_the_wall(tab: BrowserTab, finish: Str) -> List<Text> {
  names = Detail.all.map(it => Text(it.name))
  names.filter(name => tab.count(css(".room .{finish}[data-detail={name}] path")) > 0)
}

// Whether all of it is within `frame`, and on a phone's screen that's 360 by 640.
pub fn is_in_view(tab: BrowserTab, selector: Str, frame: Str = "body") -> Bool {
  (box, around) = (tab.bounding_box(css(selector)), tab.bounding_box(css(frame)))
  box.x >= 0.0
    and box.x + box.width <= 360.0
    and box.y >= max(around.y, 0.0)
    and box.y + box.height <= min(around.y + around.height, 640.0)
}

// Goes from one lights out to the next. `start` is how the story begins, and the rest of it is like
// last time.
pub fn next_night(tab: BrowserTab, start: [Str] = []) {
  press(tab, "Good night, Nell")
  choose(tab, start)
  press(
    tab,
    if start.is_empty() { "Tell it all like last time" } else { "Tell the rest like last time" },
  )
  press(tab, "Turn out the light")
}

// Goes from her greeting on the last night to the line for this part. It can be called again, to
// hear more.
pub fn hear_her_story(tab: BrowserTab, as_far_as: Part = :ending) {
  for line in tab.count(css(".words .source"))..=Int(as_far_as) {
    press(tab, if line == 0 { "Sit in the listening place" } else { "And then?" })
  }
}

// Goes from the end of her story, by way of what she took from it, to the school gate.
pub fn go_on_to_morning(tab: BrowserTab) {
  for label in ["Say nothing, and wait", "Tuck her in"] { press(tab, label) }
}

// Returns her answer.
pub fn ask(tab: BrowserTab, labels: [Str]) -> ignorable Text {
  press(tab, "Ask her one thing")
  choose(tab, labels)
  last_said(tab)
}

// What's open after choosing these, followed by each reason for what isn't. It then backs out.
pub fn look_at_questions(tab: BrowserTab, labels: [Str] = []) -> List<Text> {
  press(tab, "Ask her one thing")
  choose(tab, labels)
  seen =
    tab.texts(css(".choice:not([disabled]) .label")) + tab.texts(css(".choice[disabled] small"))
  press(tab, "Never mind")
  seen
}

pub fn why_nothing_is_open(tab: BrowserTab) -> Text {
  expect tab.texts(css("footer button")) == ["Good night, Nell"]
  tab.texts(css(".closed")).join("")
}

pub const everybody: List<Text> = ["Callum", "Marnie", "Mr Bell", "Priya", "Sam", "Theo"]

pub fn offered(tab: BrowserTab) -> List<Text> { tab.texts(css(".choice .label")) }

// `animal` is "fox", "bear" or "owl".
pub fn give_name(tab: BrowserTab, animal: Str, typed: Str) {
  press(tab, "Give a name")
  tab.click(css(".naming small", text: "the {animal}"))
  tab.type("A name for the {animal}", typed)
  press(tab, "Use this name")
}
