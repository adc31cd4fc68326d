// Steps that several tests share.
import json
import test_tabs { BrowserTab, becomes_true, css, open_tab }
import ./motions { Motion }
import ./papers { Papers, as_articles }
import ./rules { Role, Rule }
import ./trial { Trial }

// Rules for The Rumor, which `both` passes alone, and `spread` and `tell` pass in that order.
pub const spread = Rule(Role(has: [:wing]), Role(grows: [:wing]))
pub const tell = Rule(Role(has: [:horn]), Role(grows: [:wing]))
pub const both = Rule(Role(has: [:horn], grows: [:wing]), Role(grows: [:wing]))

// In The Rumor, a crowd of two goes wrong if the plain one is first to grow a tail. It then flaps
// its wings at every meeting.
pub const tail_race: List<Rule> = [
  Rule(Role(has: [:horn, :tail], grows: [:wing]), Role(grows: [:wing])),
  Rule(Role(has: [:wing], sheds: [:wing]), Role(has: [:wing], sheds: [:wing])),
  Rule(Role(has: [:tail], grows: [:wing]), Role(grows: [:wing])),
  Rule(Role(grows: [:tail]), Role()),
]

// Each creature goes through four bodies, and keeps its horn and its wing. Three creatures can
// share out four bodies in 20 ways, four in 35, six in 84, seven in 120 and eight in 165.
pub const fidget: List<Rule> = [
  Rule(Role(lacks: [:tail], grows: [:tail]), Role()),
  Rule(Role(lacks: [:hoof], grows: [:hoof], sheds: [:tail]), Role()),
]

// In The Seconder, a horned creature that meets a plain one gives up its horn, by rule 3. That does
// no harm if it came alone, but loses the answer if two came. Everyone else wags for ever.
pub const lose_heart: List<Rule> = [
  Rule(Role(has: [:horn], grows: [:wing]), Role(has: [:horn], grows: [:wing])),
  spread,
  Rule(Role(has: [:horn], sheds: [:horn]), Role()),
  Rule(Role(has: [:tail], sheds: [:tail]), Role()),
  Rule(Role(grows: [:tail]), Role()),
]

pub fn finished(motion: Motion, rules: [Rule]) -> Trial {
  var trial = Trial(motion, rules)
  while not trial.is_over() { trial = trial.with_next_crowd() }

  trial
}

fn papers_with(motion: Motion, rules: [Rule]) -> Papers {
  var saved = Papers { motion }
  saved.etiquettes[motion] = as_articles(rules)
  saved
}

// Opens the page as if these rules had been written on an earlier visit.
pub fn open_with(motion: Motion, rules: [Rule]) -> BrowserTab {
  open_saved(papers_with(motion, rules))
}

// Changes the saved papers as another tab would. A tab that's frozen meanwhile doesn't hear of it.
pub fn in_other_tab(tab: BrowserTab, make_change: fn(edit Papers), is_heard: Bool = true) {
  text = tab.stored(:unsent, "parliament-of-limbs") else panic("this tab has saved")
  var theirs = json.decode<Papers>(text)
  make_change(edit theirs)
  tab.store(:unsent, "parliament-of-limbs", json.encode(theirs), is_heard: is_heard)
}

pub fn store_rules(tab: BrowserTab, motion: Motion, rules: [Rule], is_heard: Bool = true) {
  in_other_tab(tab, it => it.etiquettes[motion] = as_articles(rules), is_heard: is_heard)
}

pub fn open_saved(saved: Papers) -> BrowserTab {
  earlier = open_tab("/")
  earlier.store(:unsent, "parliament-of-limbs", json.encode(saved))
  earlier.close()
  open_new()
}

pub fn open_new() -> BrowserTab {
  tab = open_tab("/")
  tab.set_frame_rate(5)
  tab
}

pub fn choose(tab: BrowserTab, motion: Motion) {
  tab.click(css("[role=tab]:nth-child({Int(motion) + 1})"))
}

pub fn sentences(tab: BrowserTab) -> List<Text> { tab.texts(css(".sentence")) }

// The crowd stands in its opening ring, and nobody has met.
pub fn open_paused(motion: Motion, rules: [Rule]) -> BrowserTab {
  tab = open_with(motion, rules)
  tab.click("Pause")
  tab.click("Start over")
  tab
}

// The square is paused, at 10×.
pub fn open_crowd(motion: Motion, rules: [Rule], horned: Int, others: Int) -> BrowserTab {
  tab = open_paused(motion, rules)
  tab.click("10×")
  for at, shown in tab.texts(css(".stepper output")) {
    (count, kind) = shown.cut(' ')
    more = [horned, others][at] - (count.to_int() else panic("it begins with a count"))
    for _ in 0..more.abs() {
      tab.click("{if more > 0 { "More" } else { "Fewer" }} {kind else ""}")
    }
  }

  tab
}

pub fn text_of(tab: BrowserTab, selector: Str) -> Text { tab.texts(css(selector)).join(" | ") }

pub fn color_at(tab: BrowserTab, canvas: Str, x: F64, y: F64) -> Text {
  color = tab.color_at(css(canvas), x, y)
  "#{color.r.hex(2)}{color.g.hex(2)}{color.b.hex(2)}"
}

pub fn report(tab: BrowserTab) -> List<Text> { tab.texts(css(".report h3, .report p")) }

pub fn try_every_crowd(tab: BrowserTab) {
  tab.click("Try every crowd")
  expect becomes_true(10s, () => not tab.is_visible("In session…"))
}
