import json
import test_tabs { BrowserTab }
import ./clerk
import ./helpers { open_with, sentences }
import ./wording

with test_tabs

// A tab that's frozen, or in the back/forward cache, doesn't hear what another tab saves.
fn save_unheard(tab: BrowserTab, rules: [Rule]) {
  var newer = Papers { motion: :threes }
  newer.etiquettes[:threes] = as_articles(rules)
  tab.store(:local, "parliament-of-limbs", json.encode(newer), is_heard: false)
}

test "a tab that slept through another's work doesn't write over it" {
  tab = open_with(:threes, [])
  save_unheard(tab, clerk.solution(:threes))
  tab.click("Add a rule")
  tab.reload()
  expect sentences(tab) == clerk.solution(:threes).map(wording.rule_sentence)
}
