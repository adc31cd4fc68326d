import test_tabs { css, open_tab, role, wait }
import ./clerk
import ./helpers {
  legend, meetings, mood, open_crowd, open_new, open_with, report, sentences, text_of,
  try_every_crowd,
}
import ./minutes_helpers { titles }

with test_tabs

test "each tab opens its motion" {
  tab = open_tab("/")
  expect tab.texts(css(".order-paper em")) == ["at least one came horned"]
  expect tab.texts(css(".sentence"))
    == ["When one with a horn meets anyone, the second grows a wing."]
  tab.click(css("[role=tab]:nth-child(7)"))
  expect tab.texts(css(".order-paper h2"))
    == ["Make everyone grow a wing exactly when the horned outnumber the hoofed."]
}

test "the example in README.md runs as it's shown" {
  set_time_limit(2m)
  tab = open_new()
  expect sentences(tab) == ["When one with a horn meets anyone, the second grows a wing."]
  try_every_crowd(tab)
  expect report(tab)
    == ["Not passed", "11 of the 88 crowds tried can go wrong, starting with 1 horned and 1 plain."]
  tab.click("Read what went wrong")
  expect tab.texts(css(".lines li"))
    == ["The start", "Meeting 1 Rule 1 plain to winged and horned to horned"]
  expect mood(tab) == "Stalled."

  tab.click("Rule 1, first: no change to the wing")
  expect sentences(tab) == ["When one with a horn meets anyone, both grow a wing."]
  try_every_crowd(tab)
  expect report(tab)
    == ["Passed!", "88 crowds were tried, and every one settles on the right answer."]
  expect text_of(tab, ".stamp") == "Passed with 1 rule"
}

test "the shortcuts work, but not behind the help" {
  tab = open_tab("/")
  tab.click("Delete rule 1")
  tab.click("How to play")
  expect tab.is_visible(role(:dialog))
  tab.press("ctrl+z")
  tab.press("escape")
  expect not tab.is_visible(role(:dialog)) and sentences(tab).is_empty()
  tab.press("ctrl+z")
  tab.press("p")
  tab.press("t")
  expect sentences(tab).size == 1 and tab.is_visible("Play") and tab.is_visible("In session…")
}

test "keys hold a meeting, start over, undo, redo and open the help" {
  set_time_limit(2m)
  tab = open_crowd(:rumor, clerk.solution(:rumor), 1, 1)
  tab.press("m")
  wait(1s)
  expect legend(tab) == ["1 horned, winged", "1 winged"] and meetings(tab) == "1 meeting"
  tab.press("r")
  expect legend(tab) == ["1 horned", "1 plain"] and meetings(tab) == "0 meetings"
  expect titles(tab) == ["The start"] and tab.is_visible("Play")

  tab.click("Add a rule")
  tab.press("ctrl+z")
  expect sentences(tab).size == 1
  tab.press("ctrl+shift+z")
  expect sentences(tab).size == 2 and not tab.is_visible(role(:dialog))
  tab.press("?")
  expect tab.is_visible(role(:dialog, "How to play"))
}

test "every tooltip is on something that the keyboard can reach" {
  tab = open_tab("/")
  expect tab.count(css("[data-tip]")) == tab.count(css("button[data-tip], [role=tab] > [data-tip]"))
}

test "the page fits a phone, a tablet and a small laptop, with the square on the first screen" {
  tab = open_with(:threes, clerk.solution(:threes))
  for width in [340, 390, 768, 920, 1200] {
    tab.resize(width, 800)
    expect not tab.overflows_horizontally(css("html"))
    expect tab.bounding_box(css("#crowd")).y < 500.0
  }
}

test "pressing things at random breaks nothing" {
  set_time_limit(3m)
  tab = open_with(:majority, clerk.solution(:majority))
  tab.run_random_steps(80)
}

test "at 1366 by 800, the square, the first rule and the trial's button are on the first screen" {
  tab = open_with(:majority, clerk.solution(:majority))
  tab.resize(1366, 800)
  for target in [css("#square"), css(".rule"), "Try every crowd"] {
    box = tab.bounding_boxes(target)[0]
    expect box.y >= 0.0 and box.y + box.height <= 800.0
  }
}

test "the help explains the minutes" {
  tab = open_tab("/")
  tab.click("How to play")
  for words in ["the minutes", "Back and Forward", "who could meet next", "Read what went wrong"] {
    expect tab.has_text(role(:dialog), words)
  }
}

test "the help says that More and Fewer keep one's place" {
  tab = open_tab("/")
  tab.click("How to play")
  expect tab.has_text(role(:dialog), "While the square is paused, More and Fewer keep your place")
  expect tab.has_text(role(:dialog), "Fewer keeps as many lines as the smaller crowd can hold")
}
