import json
import test_tabs { BrowserTab, css }
import ./clerk
import ./helpers { choose, open_with, sentences }
import ./wording

with test_tabs

// A tab that's frozen, or in the back/forward cache, doesn't hear what another tab saves.
fn save_unheard(tab: BrowserTab, rules: [Rule]) {
  var newer = Papers { motion: :threes }
  newer.etiquettes[:threes] = as_articles(rules)
  tab.store(:local, "parliament-of-limbs", json.encode(newer), is_heard: false)
}

test "a tab that slept through another's work doesn't write over it" {
  tab = open_with(:threes, [])
  save_unheard(tab, clerk.solution(:threes))
  tab.click("Add a rule")
  tab.reload()
  expect sentences(tab) == clerk.solution(:threes).map(wording.rule_sentence)
}

type Edit = add | delete | press_limb | reorder | ask_clerk | undo | redo

fn make(tab: BrowserTab, chosen: Edit) {
  match chosen {
    :add => tab.click("Add a rule")
    :delete => tab.click("Delete rule 1")
    :press_limb => tab.click("Rule 1, first: may have a wing")
    :reorder => {
      tab.focus(css(".editor li:first-child > button"))
      for key in ["space", "down", "space"] { tab.press(key) }
    }
    :ask_clerk => {
      tab.click(css("summary"))
      tab.click("Replace my rules with the clerk's")
    }
    :undo => tab.click("Undo")
    :redo => tab.click("Redo")
  }
}

// Every kind of edit would change this tab's rules.
fn open_mid_edit() -> BrowserTab {
  tab = open_with(:threes, clerk.solution(:veto))
  for chosen in [Edit.add, :add, :undo] { make(tab, chosen) }

  tab
}

test "no edit replaces rules that the player hasn't seen, and the tab shows them instead" {
  set_time_limit(2m)
  tab = open_mid_edit()
  newer = clerk.solution(:quorum)
  save_unheard(tab, newer)
  make(tab, each(Edit.all))
  expect sentences(tab) == newer.map(wording.rule_sentence)
  expect tab.is_disabled("Undo") and tab.is_disabled("Redo")
  tab.reload()
  expect sentences(tab) == newer.map(wording.rule_sentence)
}

test "rules that the clerk's replaced come back with Undo, after a look at another motion" {
  own = clerk.solution(:veto)
  tab = open_with(:threes, own)
  make(tab, :ask_clerk)
  choose(tab, :rumor)
  choose(tab, :threes)
  expect tab.is_enabled("Undo")
  tab.click("Undo")
  expect sentences(tab) == own.map(wording.rule_sentence)
}
