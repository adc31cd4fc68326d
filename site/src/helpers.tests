// What several tests share: ways to open the page, steps to take on it, and ways to read it back.
import json
import random
import test_tabs { BrowserTab, becomes_true, css, open_tab, wait }
import ./census { Census }
import ./crowd { Couple }
import ./judge { survey }
import ./motions { Motion, Turnout }
import ./papers { Papers, as_articles }
import ./reach { Foresight }
import ./rules { Rule }
import ./sitting { Sitting }
import ./trial { Trial }

pub fn finished(motion: Motion, rules: [Rule]) -> Trial {
  var trial = Trial(motion, rules)
  while not trial.is_over() { trial = trial.with_next_crowd() }

  trial
}

// The futures of the crowd that this sitting began with.
pub fn foresee(sitting: Sitting) -> Foresight {
  found = survey(sitting.rules, Census.of(sitting.crowd.at_start), sitting.answer(), 10_000)
  :found(found?.reach else panic("it's small"))
}

pub fn drawn_couple(edit rng: random.Rng, turnout: Turnout) -> Couple {
  two = rng.sample(List.filled_by(turnout.size(), creature => Size(creature)), 2)
  Couple { first: two[0], second: two[1] }
}

fn papers_with(motion: Motion, rules: [Rule]) -> Papers {
  var saved = Papers { motion }
  saved.etiquettes[motion] = as_articles(rules)
  saved
}

// Opens the page as if these rules had been written on an earlier visit.
pub fn open_with(motion: Motion, rules: [Rule]) -> BrowserTab {
  open_saved(papers_with(motion, rules))
}

pub fn open_saved(saved: Papers) -> BrowserTab {
  earlier = open_tab("/")
  earlier.store(:unsent, "parliament-of-limbs", json.encode(saved))
  earlier.close()
  open_new()
}

pub fn open_new() -> BrowserTab {
  tab = open_tab("/")
  tab.set_frame_rate(5)
  tab
}

// The crowd stands in its opening ring, and nobody has met.
pub fn open_paused(motion: Motion, rules: [Rule]) -> BrowserTab {
  tab = open_with(motion, rules)
  tab.click("Pause")
  tab.click("Start over")
  tab
}

// The same, with these counts and this speed.
pub fn open_crowd(
  motion: Motion,
  rules: [Rule],
  horned: Int,
  others: Int,
  pace: Int = 10,
) -> BrowserTab {
  tab = open_paused(motion, rules)
  tab.click("{pace}×")
  for at, shown in counts(tab) {
    (count, kind) = shown.cut(' ')
    more = [horned, others][at] - (count.to_int() else panic("it begins with a count"))
    for _ in 0..more.abs() {
      tab.click("{if more > 0 { "More" } else { "Fewer" }} {kind else ""}")
    }
  }

  tab
}

// Changes the saved papers as another tab would. A tab that's frozen meanwhile doesn't hear of it.
pub fn in_other_tab(tab: BrowserTab, make_change: fn(edit Papers), is_heard: Bool = true) {
  text = tab.stored(:unsent, "parliament-of-limbs") else panic("this tab has saved")
  var theirs = json.decode<Papers>(text)
  make_change(edit theirs)
  tab.store(:unsent, "parliament-of-limbs", json.encode(theirs), is_heard: is_heard)
}

pub fn store_rules(tab: BrowserTab, motion: Motion, rules: [Rule], is_heard: Bool = true) {
  in_other_tab(tab, it => it.etiquettes[motion] = as_articles(rules), is_heard: is_heard)
}

pub fn choose(tab: BrowserTab, motion: Motion) {
  tab.click(css("[role=tab]:nth-child({Int(motion) + 1})"))
}

pub fn try_every_crowd(tab: BrowserTab) {
  tab.click("Try every crowd")
  expect becomes_true(10s, () => not tab.is_visible("In session…"))
}

// Presses these body types below the chart, faster than any two can meet.
pub fn press_bodies(tab: BrowserTab, names: [Str]) {
  for name in names { tab.click(css(".legend button[data-tip='{name}']")) }
}

// Presses two body types, and waits as long as they take to meet at 10×.
pub fn introduce(tab: BrowserTab, first: Str, second: Str) {
  press_bodies(tab, [first, second])
  wait(600ms)
}

pub fn text_of(tab: BrowserTab, selector: Str) -> Text { tab.texts(css(selector)).join(" | ") }

pub fn color_at(tab: BrowserTab, canvas: Str, x: F64, y: F64) -> Text {
  color = tab.color_at(css(canvas), x, y)
  "#{color.r.hex(2)}{color.g.hex(2)}{color.b.hex(2)}"
}

pub fn sentences(tab: BrowserTab) -> List<Text> { tab.texts(css(".sentence")) }

pub fn uses(tab: BrowserTab) -> List<Text> { tab.texts(css(".uses")) }

// How many of each kind came.
pub fn counts(tab: BrowserTab) -> List<Text> { tab.texts(css(".stepper output")) }

// How many have each body now.
pub fn legend(tab: BrowserTab) -> List<Text> { tab.texts(css(".legend li")) }

pub fn right_answer(tab: BrowserTab) -> Text { text_of(tab, ".answer b") }

pub fn meetings(tab: BrowserTab) -> Text { text_of(tab, ".meetings") }

pub fn mood(tab: BrowserTab) -> Text { text_of(tab, ".mood b") }

pub fn report(tab: BrowserTab) -> List<Text> { tab.texts(css(".report h3, .report p")) }
