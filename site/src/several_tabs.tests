// Tabs that are open at the same time share their rules and stamps, but not their motion.
import test_tabs { BrowserTab, becomes_true, css, wait }
import ./clerk
import ./helpers { choose, meetings, open_new, open_paused, report, sentences }
import ./sample_rules { both }
import ./wording

with test_tabs

fn heading(tab: BrowserTab) -> Text { tab.texts(css(".eyebrow"))[0] }

test "work on another motion leaves a tab's motion, square and trial alone" {
  set_time_limit(4m)
  first = open_paused(:division, clerk.solution(:division))
  second = open_new()
  first.click("Skip 100 meetings")
  first.click("Try every crowd")
  choose(second, :majority)
  second.click("Add a rule")
  wait(100ms)
  expect report(first) == ["In session…"]
  expect becomes_true(10s, () => first.is_visible("Passed!"))
  expect heading(first) == "Motion 6 · The Division" and meetings(first) == "100 meetings"
  expect report(first)[1] == "82 crowds were tried, and every one settles on the right answer."
  expect second.attribute(css(".passed"), "data-tip") == "The Division"
  expect heading(second) == "Motion 7 · The Majority"

  first.reload()
  expect heading(first) == "Motion 6 · The Division"
  third = open_new()
  expect heading(third) == "Motion 7 · The Majority" and sentences(third).size == 1
}

test "a tab that never opened a motion keeps the one that it began on" {
  set_time_limit(2m)
  (first, second) = (open_new(), open_new())
  choose(second, :veto)
  expect heading(first) == "Motion 1 · The Rumor"
  first.reload()
  expect heading(first) == "Motion 1 · The Rumor"

  // An edit doesn't count as opening a motion, any more than a reload does.
  first.click("Add a rule")
  expect heading(open_new()) == "Motion 3 · The Veto"
}

test "two tabs that try their motions at once each keep their pass, their Undo and their place" {
  set_time_limit(4m)
  first = open_paused(:veto, clerk.solution(:veto))
  second = open_new()
  choose(second, :rumor)
  second.click("Pause")
  second.click("Rule 1, first: no change to the wing")
  for tab in [first, second] { tab.click("Try every crowd") }
  expect report(first) == ["In session…"] and report(second) == ["In session…"]
  expect becomes_true(10s, () => first.is_visible("Passed!") and second.is_visible("Passed!"))

  second.click("Undo")
  second.click("Restore my passing rules")
  expect sentences(second) == [wording.rule_sentence(both)]
  first.click("Next motion")
  expect heading(first) == "Motion 4 · The Lone Voice" and heading(second) == "Motion 1 · The Rumor"
  choose(first, :veto)
  first.click("Delete rule 1")
  first.click("Restore my passing rules")
  expect sentences(first) == clerk.solution(:veto).map(wording.rule_sentence)
}
