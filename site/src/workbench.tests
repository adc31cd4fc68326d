import json
import test_tabs { BrowserTab, TabStorageArea, css, open_blank_tab, open_tab, role }
import ./clerk
import ./helpers { choose, in_other_tab, open_with, sentences, store_rules }
import ./wording

with test_tabs

test "a tab that slept through another's work doesn't write over it" {
  tab = open_with(:threes, [])
  store_rules(tab, :threes, clerk.solution(:threes), is_heard: false)
  tab.click("Add a rule")
  tab.reload()
  expect sentences(tab) == clerk.solution(:threes).map(wording.rule_sentence)
}

type Edit = add | delete | press_limb | reorder | ask_clerk | restore | undo | redo

fn make(tab: BrowserTab, chosen: Edit) {
  match chosen {
    :add => tab.click("Add a rule")
    :delete => tab.click("Delete rule 1")
    :press_limb => tab.click("Rule 1, first: may have a wing")
    :reorder => {
      tab.focus(css(".editor li:first-child > button"))
      for key in ["space", "down", "space"] { tab.press(key) }
    }
    :ask_clerk => {
      tab.click(css("summary"))
      tab.click("Replace my rules with the clerk's")
    }
    :restore => tab.click("Restore my passing rules")
    :undo => tab.click("Undo")
    :redo => tab.click("Redo")
  }
}

// Every kind of edit would change this tab's rules.
fn open_mid_edit() -> BrowserTab {
  tab = open_with(:threes, clerk.solution(:veto))
  in_other_tab(tab, it => {
    it.fewest_rules[:threes] = clerk.solution(:threes).size
    it.kept_rules[:threes] = clerk.solution(:threes)
  })

  for chosen in [Edit.add, :add, :undo] { make(tab, chosen) }

  tab
}

test "no edit replaces rules that the player hasn't seen, and the tab shows them instead" {
  set_time_limit(2m)
  tab = open_mid_edit()
  newer = clerk.solution(:quorum)
  store_rules(tab, :threes, newer, is_heard: false)
  make(tab, each(Edit.all))
  expect sentences(tab) == newer.map(wording.rule_sentence)
  expect tab.is_disabled("Undo") and tab.is_disabled("Redo")
  tab.reload()
  expect sentences(tab) == newer.map(wording.rule_sentence)
}

test "rules that the clerk's replaced come back with Undo, after a look at another motion" {
  own = clerk.solution(:veto)
  tab = open_with(:threes, own)
  make(tab, :ask_clerk)
  choose(tab, :rumor)
  choose(tab, :threes)
  expect tab.is_enabled("Undo")
  tab.click("Undo")
  expect sentences(tab) == own.map(wording.rule_sentence)
}

// Things that change the saved papers, and leave this motion's rules alone.
type Errand = edit_another_motion | other_tab_looks_around | other_tab_edits | other_tab_passes

test "Undo and Redo keep all their steps through anything that leaves their rules alone" {
  set_time_limit(2m)
  tab = open_mid_edit()
  match each(Errand.all) {
    :edit_another_motion => {
      choose(tab, :rumor)
      make(tab, :delete)
    }
    :other_tab_looks_around => in_other_tab(tab, it => it.motion = :odd)
    :other_tab_edits => in_other_tab(tab, it => it.etiquettes[:rumor] = [])
    :other_tab_passes => in_other_tab(tab, it => it.fewest_rules[:rumor] = 1)
  }

  choose(tab, :threes)
  expect tab.is_enabled("Undo") and tab.is_enabled("Redo")
  tab.click("Redo")
  expect sentences(tab).size == 4
  for _ in 0..2 { tab.click("Undo") }
  expect sentences(tab) == clerk.solution(:veto).map(wording.rule_sentence)
  expect tab.is_disabled("Undo")
}

// A test can't kill its browser, so this checks where the work is kept.
test "work is saved in the area that outlasts a crash" {
  tab = open_tab("/")
  tab.click("Add a rule")
  kept = tab.stored(:unsent, "parliament-of-limbs")
  expect kept is some(text) and json.decode<Papers>(text).articles(:rumor).size == 2
}

test "rules and passes that an earlier version saved are carried over" {
  var before = Papers { motion: :odd }
  before.etiquettes[:veto] = as_articles(clerk.solution(:veto))
  before.fewest_rules[:veto] = 2
  tab = open_blank_tab()
  tab.store(:local, "parliament-of-limbs", json.encode(before))
  tab.visit("/")
  tab.click("Add a rule")
  tab.reload()
  expect tab.is_visible("Motion 8 · The Odd One Out") and sentences(tab).size == 1
  choose(tab, :veto)
  expect sentences(tab) == clerk.solution(:veto).map(wording.rule_sentence)
  expect tab.texts(css(".stamp")) == ["Passed with 2 rules"]
}

test "a player is told when their saved work can't be read, until they've saved afresh" {
  tab = open_tab("/")
  tab.store(each(TabStorageArea.unsent, TabStorageArea.local), "parliament-of-limbs", "nonsense")
  tab.reload()
  expect tab.texts(role(:alert)) == ["Your saved work couldn't be read, so it has been set aside."]
  tab.click("Add a rule")
  expect tab.count(role(:alert)) == 0
  tab.reload()
  expect tab.count(role(:alert)) == 0
}
