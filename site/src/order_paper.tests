import test_tabs { css, open_tab }
import ./helpers { choose, open_saved, report, sentences, try_every_crowd }
import ./papers { Papers }

with test_tabs

const ask = "Ask the clerk, who does it in 1 rule"

test "the clerk's rules can be undone, and asking once doesn't spoil the next motion" {
  tab = open_tab("/")
  draft = sentences(tab)
  expect not tab.is_visible(css(".hint"))
  tab.click(ask)
  expect tab.is_visible(css(".hint"))
  tab.click("Replace my rules with the clerk's")
  expect sentences(tab) == ["When one with a horn meets anyone, both grow a wing."]
  tab.click("Undo")
  expect sentences(tab) == draft
  choose(tab, :veto)
  expect not tab.is_visible(css(".hint"))
}

test "the stamp keeps the shortest pass, and the last pass closes the house" {
  set_time_limit(2m)
  tab = open_saved(Papers { fewest_rules: Map.of(Motion.all[1..], motion => (motion, Size(9))) })
  expect tab.count(css(".stamp")) == 0
  tab.click(ask)
  tab.click("Replace my rules with the clerk's")
  try_every_crowd(tab)
  expect report(tab)[2].starts_with("You've passed every motion.")
  tab.click("Add a rule")
  try_every_crowd(tab)
  expect report(tab)[0] == "Passed!" and tab.texts(css(".stamp")) == ["Passed with 1 rule"]
}
