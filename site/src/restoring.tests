// Follows the rules behind a stamp from the trial, through the saved papers, back to the editor.
import test_tabs { BrowserTab, TabStorageArea, css, open_tab, role, wait }
import ./helpers {
  choose, finished, in_other_tab, meetings, open_paused, report, sentences, store_rules,
  try_every_crowd,
}
import ./rules { Rule }
import ./sample_rules { both, spread, tell }
import ./wording

with test_tabs

const restore = "Restore my passing rules"

fn shows(tab: BrowserTab, rules: [Rule]) -> Bool {
  sentences(tab) == rules.map(wording.rule_sentence)
}

fn stamps(tab: BrowserTab) -> List<Text> { tab.texts(css(".stamp")) }

fn pass_with(tab: BrowserTab, rules: [Rule]) {
  store_rules(tab, :rumor, rules)
  try_every_crowd(tab)
  expect report(tab)[0] == "Passed!"
}

fn open_passed(rules: [Rule]) -> BrowserTab {
  tab = open_paused(:rumor, [])
  pass_with(tab, rules)
  tab
}

test "passing rules outlast an edit, a failed trial and a reload, until shorter ones pass" {
  set_time_limit(5m)
  tab = open_passed([spread, tell])
  expect stamps(tab) == ["Passed with 2 rules"] and not tab.is_visible(restore)
  tab.focus(css(".editor li:first-child > button"))
  for key in ["space", "down", "space"] { tab.press(key) }
  try_every_crowd(tab)
  expect report(tab)[0] == "Not passed"
  tab.reload()
  tab.click(restore)
  expect shows(tab, [spread, tell]) and not tab.is_visible(restore)
  tab.click("Undo")
  expect shows(tab, [tell, spread]) and tab.is_visible(restore)

  pass_with(tab, [both, spread])
  tab.click(restore)
  expect shows(tab, [spread, tell])
  pass_with(tab, [both])
  expect stamps(tab) == ["Passed with 1 rule"]
  tab.click("Delete rule 1")
  tab.click(restore)
  expect shows(tab, [both])
}

test "restoring is saved, starts the square over, clears the verdict and starts no trial" {
  set_time_limit(3m)
  tab = open_passed([both])
  pass_with(tab, [both, spread])
  tab.click("Skip 100 meetings")
  tab.press_in(restore, "enter")
  wait(1s)
  expect meetings(tab) == "0 meetings" and tab.count(css(".seat[data-outcome=untried]")) == 88
  expect tab.is_focused(css(".editor"))
  tab.reload()
  expect shows(tab, [both]) and tab.is_disabled("Undo")
}

test "the button goes by what the open motion's rules say, and not by their ids" {
  set_time_limit(2m)
  tab = open_passed([both])
  store_rules(tab, :rumor, [spread, both])
  expect tab.is_visible(restore)
  choose(tab, :veto)
  expect not tab.is_visible(restore)
  choose(tab, :rumor)
  tab.click("Delete rule 1")
  expect shows(tab, [both]) and not tab.is_visible(restore)
}

test "a stopped trial of shorter rules leaves the kept ones alone" {
  set_time_limit(2m)
  tab = open_passed([both, spread])
  tab.click("Delete rule 2")
  tab.click("Try every crowd")
  wait(100ms)
  expect report(tab) == ["In session…"]
  tab.click(restore)
  wait(3s)
  expect shows(tab, [both, spread]) and not tab.is_visible(restore)
  expect stamps(tab) == ["Passed with 2 rules"]
}

test "a tab that missed another's edit shows it, and restores at the second press" {
  set_time_limit(2m)
  tab = open_passed([both])
  tab.click("Delete rule 1")
  store_rules(tab, :rumor, [spread], is_heard: false)
  tab.click(restore)
  expect shows(tab, [spread])
  tab.click(restore)
  expect shows(tab, [both])
}

test "a tab that missed only a shorter pass restores the rules that are kept now" {
  set_time_limit(2m)
  tab = open_passed([spread, tell])
  tab.click("Delete rule 1")
  in_other_tab(tab, it => it.record_pass(finished(:rumor, [both])), is_heard: false)
  tab.click(restore)
  expect shows(tab, [both]) and stamps(tab) == ["Passed with 1 rule"]
}

test "rules can be restored while the browser has no room to save them" {
  set_time_limit(2m)
  tab = open_paused(:rumor, [both])
  tab.set_storage_full(true)
  try_every_crowd(tab)
  tab.click("Add a rule")
  tab.click(restore)
  expect shows(tab, [both]) and stamps(tab) == ["Passed with 1 rule"]
}

// The version before kept rules saved this, after a pass with one rule and an edit back to `tell`.
const earlier_work = `{"motion":"rumor","etiquettes":[["rumor",[{"id":0,"rule":{"first":{`
  + `"horn":{"need":"present","change":"keep"},"hoof":{"need":"either","change":"keep"},`
  + `"tail":{"need":"either","change":"keep"},"wing":{"need":"either","change":"keep"}},"second":{`
  + `"horn":{"need":"either","change":"keep"},"hoof":{"need":"either","change":"keep"},`
  + `"tail":{"need":"either","change":"keep"},"wing":{"need":"either","change":"grow"}}}}]]],`
  + `"fewest_rules":[["rumor",1]]}`

test "an earlier version's stamp has no kept rules, until a pass with as few" {
  set_time_limit(3m)
  tab = open_tab("/")
  tab.store(each(TabStorageArea.unsent, TabStorageArea.local), "parliament-of-limbs", earlier_work)
  tab.reload()
  tab.set_frame_rate(5)
  expect shows(tab, [tell]) and stamps(tab) == ["Passed with 1 rule"]
  expect tab.count(role(:alert)) == 0 and not tab.is_visible(restore)

  tab.click("Add a rule")
  pass_with(tab, [spread, tell])
  tab.click("Delete rule 1")
  expect stamps(tab) == ["Passed with 1 rule"] and not tab.is_visible(restore)
  pass_with(tab, [both])
  tab.click("Delete rule 1")
  tab.click(restore)
  expect shows(tab, [both])
}
