// More and Fewer, as they're pressed on the page. shifting.tests has their slow model.
import test_tabs { BrowserTab, becomes_true, css, wait }
import ./clerk
import ./helpers {
  color_at, counts, introduce, legend, meetings, mood, open_crowd, open_paused, press_bodies,
  report, right_answer, text_of, try_every_crowd, uses,
}
import ./minutes_helpers {
  every_title, in_reach, is_in_sight, marked, next, open_tie, press_line, stall_the_tie, standing,
  titled, titles,
}
import ./sample_rules { lose_heart }

with test_tabs

test "a crowd has at least two creatures, and at most twelve of a kind" {
  set_time_limit(2m)
  tab = open_crowd(:rumor, clerk.draft(:rumor), 1, 1, pace: 1)
  expect tab.is_disabled("Fewer plain") and tab.is_disabled("Fewer horned")
  for _ in 0..11 { tab.click("More horned") }
  expect tab.is_disabled("More horned") and counts(tab) == ["12 horned", "1 plain"]
}

test "More and Fewer keep a line, and its mark follows the new counts" {
  set_time_limit(2m)
  tab = open_tie()
  introduce(tab, "horned", "horned")
  expect standing(tab) == "The right answer was lost at meeting 1, by rule 2."
  tab.click("More hoofed")
  expect counts(tab) == ["2 horned", "3 hoofed"] and legend(tab) == ["2 horned, winged", "3 hoofed"]
  expect meetings(tab) == "1 meeting" and tab.is_visible("Play")
  expect uses(tab) == ["used 0 times", "used 1 time", "used 0 times"]
  expect titles(tab) == ["The start", "Meeting 1"] and marked(tab).is_empty()
  expect standing(tab) == in_reach

  tab.click("Fewer hoofed")
  expect marked(tab) == titled(1, 1)
  tab.click("Fewer hoofed")
  expect legend(tab) == ["2 horned, winged", "1 hoofed"] and right_answer(tab) == "all wings"
  expect titles(tab) == ["The start", "Meeting 1"] and marked(tab).is_empty()
  press_line(tab, 0)
  expect legend(tab) == ["1 hoofed", "2 horned"]
}

test "a newcomer reopens the debate, drops the dimmed lines, and stays through a start over" {
  set_time_limit(2m)
  tab = open_tie()
  for _ in 0..2 { introduce(tab, "horned", "hoofed") }
  expect mood(tab) == "Agreed, and right."
  tab.click("More horned")
  expect legend(tab) == ["1 horned", "4 plain"] and meetings(tab) == "2 meetings"
  expect right_answer(tab) == "all wings" and mood(tab) == "Debating."
  expect next(tab) == [
    "No rule fits plain to plain and plain to plain",
    "Rule 2 plain to winged and horned to horned, winged",
  ]

  press_line(tab, 1)
  tab.click("More hoofed")
  expect legend(tab) == ["2 hoofed", "2 horned", "2 plain"] and meetings(tab) == "1 meeting"
  expect titles(tab) == ["The start", "Meeting 1"] and tab.is_disabled("Forward")
  expect next(tab).size == 6
    and next(tab).filter(row => row.contains("Would lose it"))
      == ["Rule 2 Would lose it horned to horned, winged and horned to horned, winged"]
  tab.click("Start over")
  expect legend(tab) == ["3 hoofed", "3 horned"] and titles(tab) == ["The start"]
}

test "Fewer at an earlier line drops the dimmed ones, renumbers the rest and judges them afresh" {
  set_time_limit(2m)
  tab = open_tie()
  stall_the_tie(tab)
  press_line(tab, 3)
  tab.click("Fewer hoofed")
  expect legend(tab) == ["1 horned, winged", "1 winged", "1 plain"]
  expect meetings(tab) == "2 meetings"
  expect uses(tab) == ["used 1 time", "used 1 time", "used 0 times"]
  expect titles(tab) == ["The start"] + titled(1, 2) and marked(tab).is_empty()
  expect tab.is_disabled("Forward")
  expect right_answer(tab) == "all wings" and standing(tab) == in_reach
}

test "More at the start of a story drops all of its lines, and stays paused" {
  set_time_limit(2m)
  tab = open_tie()
  stall_the_tie(tab)
  press_line(tab, 0)
  tab.click("More horned")
  expect legend(tab) == ["2 hoofed", "3 horned"] and meetings(tab) == "0 meetings"
  expect titles(tab) == ["The start"] and tab.is_visible("Play")
}

test "More keeps what went wrong and the trial, but starts a playing square over" {
  set_time_limit(2m)
  tab = open_paused(:rumor, clerk.draft(:rumor))
  try_every_crowd(tab)
  for button in ["Read what went wrong", "More horned"] { tab.click(button) }
  expect legend(tab) == ["1 winged", "2 horned"] and meetings(tab) == "1 meeting"
  expect standing(tab) == in_reach and report(tab)[0] == "Not passed"
  expect tab.name_of(css(".seat[aria-current=true]")).starts_with("2 horned and 1 plain:")
  for button in ["Play", "More plain"] { tab.click(button) }
  expect legend(tab) == ["2 horned", "2 plain"] and meetings(tab) == "0 meetings"
  expect tab.is_visible("Pause")
}

test "a thirteenth keeps the same lines, and leaves the pass, its stamp and Undo alone" {
  set_time_limit(3m)
  tab = open_crowd(:majority, [], 7, 5)
  tab.click(css(".order-paper summary"))
  tab.click("Replace my rules with the clerk's")
  try_every_crowd(tab)
  tab.click("Skip 100 meetings")
  (bodies, listed, used) = (legend(tab), every_title(tab), uses(tab))
  expect not bodies.any(it => it.ends_with(" hoofed"))
  tab.click("More hoofed")
  expect legend(tab).sorted() == (bodies + ["1 hoofed"]).sorted()
  expect meetings(tab) == "100 meetings" and uses(tab) == used
  expect every_title(tab) == listed
  expect text_of(tab, ".omission") == "The trial doesn't try crowds of more than 12."

  // Everyone has met by now, so the second of these strikes out some lines.
  for _ in 0..2 { tab.click("Fewer hoofed") }
  expect counts(tab) == ["7 horned", "4 hoofed"] and every_title(tab).size < listed.size
  expect becomes_true(2s, () => standing(tab) == in_reach)
  expect report(tab)[0] == "Passed!"
  expect text_of(tab, ".stamp") == "Passed with {clerk.solution(:majority).size} rules"
  expect tab.is_disabled("Redo")
  tab.click("Undo")
  expect tab.count(css(".sentence")) == 0 and tab.is_disabled("Undo")
}

test "the chart has a newcomer from meeting 0, and loses one who goes" {
  set_time_limit(2m)
  tab = open_crowd(:rumor, clerk.draft(:rumor), 1, 1)
  introduce(tab, "horned", "plain")
  box = tab.bounding_box(css("#chart"))
  (horned, plain) = ("#b57d1f", "#6c5fb5")
  for (button, middle) in [("More horned", horned), ("Fewer horned", ""), ("More plain", plain)] {
    tab.click(button)
    bands = [0.4, 0.6].map(down => color_at(tab, "#chart", 5.0, box.height * down))
    expect bands.join("") == if middle == "" { horned + plain } else { middle + middle }
  }
}

test "a line that was left out comes back when new counts mark it, at once or after a search" {
  set_time_limit(3m)
  others = each(2, 12)
  tab = open_crowd(:seconder, lose_heart, 1, others)
  introduce(tab, "plain", "plain")
  introduce(tab, "horned", "plain")
  for _ in 0..3 { tab.click("Skip 100 meetings") }
  expect text_of(tab, ".left-out") == "62 earlier lines are left out."
  tab.click("More horned")
  expect standing(tab).starts_with("Working out") == (others == 12)
  lost = "The right answer was lost at meeting 2, by rule 3."
  expect becomes_true(2s, () => standing(tab) == lost) and is_in_sight(tab, 302)
  expect every_title(tab) == ["The start", "Meeting 2"] + titled(63, 302)
  expect marked(tab) == titled(2, 2)
  press_line(tab, 2)
  expect legend(tab) == ["1 tailed", "1 horned", "{others} plain"]
}

test "More and Fewer drop the meetings under way, a pick and the rest of a replay" {
  set_time_limit(2m)
  tab = open_paused(:rumor, clerk.draft(:rumor))
  try_every_crowd(tab)
  tab.click("1 horned and 8 plain: can stall")
  expect becomes_true(5s, () => titles(tab).size == 2)
  tab.click("Pause")
  press_bodies(tab, ["horned", "plain", "plain"])
  tab.click(each("More plain", "Fewer plain"))
  wait(4s)
  expect tab.is_visible("Play") and tab.is_visible("Press two creatures to introduce them.")
  expect meetings(tab) == "1 meeting"
}

test "when everyone of a kind has changed, Fewer strikes out the line that it can't do without" {
  set_time_limit(2m)
  tab = open_tie()
  for _ in 0..2 { introduce(tab, "horned", "hoofed") }
  tab.click("Fewer horned")
  expect counts(tab) == ["1 horned", "2 hoofed"] and legend(tab) == ["1 hoofed", "2 plain"]
  expect meetings(tab) == "1 meeting" and titles(tab) == ["The start", "Meeting 1"]
  expect uses(tab) == ["used 1 time", "used 0 times", "used 0 times"]
  expect standing(tab) == in_reach
}

fn open_three_horns() -> BrowserTab {
  tab = open_crowd(:odd, clerk.solution(:odd), 3, 9)
  introduce(tab, "horned", "horned")
  introduce(tab, "horned", "plain")
  tab
}

test "Fewer gives up an early line to keep nine later ones" {
  set_time_limit(2m)
  tab = open_three_horns()
  for _ in 0..8 { introduce(tab, "horned, winged", "plain") }
  expect meetings(tab) == "10 meetings"
  tab.click("Fewer horned")
  expect legend(tab) == ["1 horned, winged", "9 winged", "1 horned"]
  expect meetings(tab) == "9 meetings"
  expect uses(tab) == ["used 0 times", "used 9 times", "used 0 times"]
  expect every_title(tab) == ["The start"] + titled(1, 9)
  expect every_title(tab, "li:has(.mark)").is_empty()
  expect right_answer(tab) == "no wings" and standing(tab) == in_reach
}

test "of two lines that can't both stay, Fewer keeps the earlier" {
  set_time_limit(2m)
  tab = open_three_horns()
  expect meetings(tab) == "2 meetings"
  tab.click("Fewer horned")
  expect legend(tab) == ["1 tailed", "10 plain"] and meetings(tab) == "1 meeting"
  expect uses(tab) == ["used 1 time", "used 0 times", "used 0 times"]
}

test "meetings that changed nobody stop counting, with their rule's uses, once their two can't meet" {
  set_time_limit(2m)
  tab = open_crowd(:division, clerk.solution(:division), 2, 2)
  for _ in 0..3 { introduce(tab, "hoofed", "hoofed") }
  expect uses(tab) == ["used 0 times", "used 0 times", "used 3 times"]
  for _ in 0..2 {
    tab.click("Fewer hoofed")
    expect meetings(tab) == "0 meetings"
    expect uses(tab) == ["used 0 times", "used 0 times", "used 0 times"]
  }

  for _ in 0..2 { tab.click("More hoofed") }
  introduce(tab, "hoofed", "hoofed")
  introduce(tab, "horned", "hoofed")
  tab.click("Fewer hoofed")
  expect legend(tab) == ["1 horned", "2 plain"] and meetings(tab) == "1 meeting"
  expect titles(tab) == ["The start", "Meeting 1"]
  expect uses(tab) == ["used 1 time", "used 0 times", "used 0 times"]
}

test "of two meetings that changed nobody, Fewer keeps the one whose bodies the crowd still has" {
  set_time_limit(2m)
  tab = open_crowd(:division, clerk.solution(:division), 1, 3)
  introduce(tab, "hoofed", "hoofed")
  introduce(tab, "horned", "hoofed")
  introduce(tab, "hoofed", "hoofed")
  expect meetings(tab) == "3 meetings"
  tab.click("Fewer hoofed")
  expect legend(tab) == ["1 hoofed", "2 plain"] and meetings(tab) == "2 meetings"
  expect titles(tab) == ["The start", "Meeting 2"]
  expect uses(tab) == ["used 1 time", "used 0 times", "used 1 time"]
}
