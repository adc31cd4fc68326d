// "Who could meet next", which a paused square lists below its minutes.
import test_tabs { BrowserTab, css, wait }
import ./helpers { introduce, legend, meetings, mood, open_crowd, text_of }
import ./minutes_helpers {
  every_title, in_reach, marked, next, next_marks, open_tie, press_line, stall_the_tie, standing,
  titled,
}
import ./sample_rules { tail_race }

with test_tabs

fn press_next(tab: BrowserTab, showing: Str) {
  tab.click(css(".next button", showing: showing))
  wait(600ms)
}

test "a paused square lists who could meet next, and marks only what would lose the answer" {
  set_time_limit(2m)
  tab = open_tie()
  expect next(tab) == [
    "Rule 2 Would lose it horned to horned, winged and horned to horned, winged",
    "Rule 1 horned to plain and hoofed to plain",
    "Rule 3 changes nothing hoofed to hoofed and hoofed to hoofed",
  ]
  introduce(tab, "horned", "hoofed")
  introduce(tab, "horned", "plain")
  expect next(tab).size == 6 and next_marks(tab) == 0
  introduce(tab, "horned, winged", "hoofed")
  expect tab.texts(css(".next .heading")) == List.filled(3, "No rule fits")
  tab.click("Play")
  expect tab.texts(css(".next li")) == ["Pause the square to see who could meet next."]
}

test "pressing a next meeting after going back strikes out the later lines" {
  set_time_limit(2m)
  tab = open_tie()
  stall_the_tie(tab)
  press_line(tab, 2)
  press_next(tab, "Rule 1")
  expect tab.texts(css(".lines .heading")) == ["The start", "Meeting 2 Rule 1", "Meeting 3 Rule 1"]
  expect tab.is_disabled("Forward") and mood(tab) == "Agreed, and right."
  expect meetings(tab) == "3 meetings" and tab.is_visible("Play")
}

test "a press holds one meeting, and no other can be pressed while it's under way" {
  set_time_limit(2m)
  tab = open_tie(pace: 1)
  tab.press_in(css(".next button", showing: "Rule 1"), "enter")
  for key in ["enter", "shift+tab", "enter"] { tab.press(key) }
  expect tab.count(css(".next [aria-disabled=true]")) == 3
  wait(5s)
  expect meetings(tab) == "1 meeting" and text_of(tab, ".lines .note") == "Rule 1"
  expect tab.count(css(".next [aria-disabled=true]")) == 0
}

test "a pair is held the way round that's pressed, and the marked line outlasts 240 more" {
  set_time_limit(3m)
  tab = open_crowd(:rumor, tail_race, 1, 1)
  expect next(tab) == [
    "Rule 4 one of two ways Would lose it plain to tailed and horned to horned",
    "Rule 4 one of two ways horned to horned, tailed and plain to plain",
  ]
  press_next(tab, "horned, tailed")
  expect legend(tab) == ["1 horned, tailed", "1 plain"] and standing(tab) == in_reach
  tab.click("Back")

  press_next(tab, "Would lose it")
  for _ in 0..3 { tab.click("Skip 100 meetings") }
  expect every_title(tab) == ["The start", "Meeting 1"] + titled(62, 301)
  expect marked(tab) == titled(1, 1)
  expect standing(tab) == "The right answer was lost at meeting 1, by rule 4."
  expect text_of(tab, ".left-out") == "60 earlier lines are left out."
  press_line(tab, 1)
  expect legend(tab) == ["1 tailed", "1 horned"] and meetings(tab) == "1 meeting"
  tab.click("Forward")
  expect meetings(tab) == "62 meetings"
}
