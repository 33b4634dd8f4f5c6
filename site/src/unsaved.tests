// What the player is told while the browser won't keep their game.
import random
import test_tabs { BrowserTab, css, open_tab, role, wait }

import ./helpers/bookmark { store_game, store_text, stored_text }
import ./helpers/browsing { choose, give_name, is_in_view, next_night, open_game, press }
import ./helpers/moves { nights }

with test_tabs

const notice = "This game isn't being saved on this device."

test "full storage is said in sight, clear of the button, until the game is saved" {
  tab = open_game(:guilty, nights(2))
  tab.resize(360, 640)
  tab.set_storage_full(true)
  choose(tab, ["Fox", "Over the sea"])
  expect tab.count(css(".line")) == 2
  press(tab, "Tell the rest like last time")
  expect tab.is_visible(notice) and is_in_view(tab, ".unsaved") and is_in_view(tab, ".primary")
  expect not tab.bounding_box(css(".unsaved")).overlaps(tab.bounding_box(css(".primary")))
  press(tab, "Turn out the light")
  for _ in 4..=5 { next_night(tab) }
  expect tab.is_visible("night 5 of 14") and tab.is_visible(notice)

  tab.set_storage_full(false)
  press(tab, "Good night, Nell")
  expect not tab.is_visible(notice)
  tab.reload()
  expect tab.is_visible("night 6 of 14") and not tab.is_visible(notice)
}

test "an unsaved game and another tab's saved one are both kept" {
  tab = open_game(:guilty, nights(2))
  tab.set_storage_full(true)
  press(tab, "Tell it all like last time")
  tab.set_storage_full(false)
  store_game(tab, :left_out, nights(5))
  press(tab, "Turn out the light")
  expect tab.is_visible("night 3 of 14") and tab.is_visible(notice)
  tab.reload()
  expect tab.is_visible("night 6 of 14") and not tab.is_visible(notice)
}

test "an unsaved game stays unsaved once the save has been cleared, until it's reloaded" {
  tab = open_game(:guilty, nights(2))
  tab.set_storage_full(true)
  press(tab, "Tell it all like last time")
  tab.set_storage_full(false)
  store_text(tab, none)
  press(tab, "Turn out the light")
  expect tab.is_visible("night 3 of 14") and tab.is_visible(notice) and stored_text(tab) is none
  tab.reload()
  expect tab.is_visible("Go upstairs") and tab.count(role(:alert)) == 0
}

type Step = play_on | refused_name | start_over | fill | make_room | reload | play_elsewhere

// Some come more often, so that there's often something to lose.
const steps = Step.all[..] + [Step.play_on, :play_on, :fill]

fn play_on(tab: BrowserTab) {
  press(tab, css("footer .primary, footer .choice:first-child"))
}

fn take_step(tab: BrowserTab, other: BrowserTab, step: Step) {
  match step {
    :play_on => play_on(tab)
    :refused_name => if tab.is_visible("Give a name") {
      give_name(tab, "fox", "R2D2")
      press(tab, "Never mind")
    }
    :start_over => for label in ["Notebook", "How it works", "Start over", "Forget these nights"] {
      press(tab, label)
    }
    :fill | :make_room => tab.set_storage_full(step == :fill)
    :reload => tab.reload()
    :play_elsewhere => play_on(other)
  }
}

test "whatever happens, the page has its one notice just while a reload would lose something" {
  set_time_limit(3m)
  var rng = random.new(each(0..6))
  tab = open_game(:guilty, nights(2))
  other = open_tab("/")
  var would_lose = false, is_overtaken = false
  for _ in 0..25 {
    step = steps[rng.below(steps.size)]
    before = stored_text(tab)
    take_step(tab, other, step)

    // Once another tab has saved first, this one saves nothing more, even if both made the same
    // move.
    if step == :play_elsewhere and would_lose and stored_text(tab) != before { is_overtaken = true }

    if step == :reload { is_overtaken = false }
    other.reload()
    would_lose = other.texts(css(".bedside")) != tab.texts(css(".bedside"))
    expect tab.texts(role(:alert)) == if would_lose or is_overtaken { [notice] } else { [] }
  }
}

test "the notice covers nothing and nothing covers it, on any screen or over any dialog" {
  set_time_limit(3m)
  (width, height) = each((360, 640), (640, 360), (1280, 800), (195, 422))
  tab = open_game(:guilty, nights(2))
  tab.resize(width, height)
  tab.set_storage_full(true)
  for (label, in_front) in [
    ("Tell it all like last time", "footer"), ("Turn out the light", "footer"),
    ("Ask her one thing", "footer"), ("Never mind", "footer"), ("Good night, Nell", "footer"),
    ("Give a name", ".naming"), ("Never mind", "footer"), ("Notebook", ".notebook"),
    ("How it works", ".notebook"), ("Start over", ".confirm"),
  ] {
    press(tab, label)
    tab.scroll_by(css(in_front), 0.0, 9999.0)
    wait(1s)
    strip = tab.bounding_box(css(".unsaved"))
    expect tab.texts(css(".unsaved")) == [notice]
      and not tab.overflows_horizontally(css(".unsaved"))
    expect strip.y == 0.0 and strip.width == F64(width) and strip.height < F64(height) / 4.0
    for box in tab.bounding_boxes(css(".bedroom, dialog")) {
      expect box.y >= strip.height - 0.5 and box.y + box.height <= F64(height) + 0.5
    }
  }
}
