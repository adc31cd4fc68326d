import test_tabs { BrowserTab, becomes_true, css, open_tab, wait }
import ./clerk
import ./helpers { choose, counts, legend, meetings, mood, open_paused, report, try_every_crowd }
import ./minutes_helpers { hopeless, press_line, standing, titled, titles }
import ./rules { Role, Rule }
import ./sample_rules { spread }
import ./slow_model { drawn_rules }

with test_tabs

test "a newcomer sees the draft fail, watches why, mends it and moves on" {
  set_time_limit(2m)
  tab = open_paused(:rumor, clerk.draft(:rumor))
  try_every_crowd(tab)
  expect report(tab)
    == ["Not passed", "11 of the 88 crowds tried can go wrong, starting with 1 horned and 1 plain."]
  expect tab.texts(css(".key .note")) == ["always ends right: 77", "can stall: 11"]
  expect tab.count(css(".passed")) == 0

  tab.click("Watch it go wrong")
  expect counts(tab) == ["1 horned", "1 plain"]
  expect becomes_true(5s, () => mood(tab) == "Stalled.")

  tab.click("Rule 1, first: no change to the wing")
  expect tab.count(css(".seat[data-outcome=untried]")) == 88
  try_every_crowd(tab)
  expect report(tab)
    == ["Passed!", "88 crowds were tried, and every one settles on the right answer."]
  tab.click("Next motion")
  tab.reload()
  expect tab.is_visible("Motion 2 · The Seconder")
  expect tab.attribute(css(".passed"), "data-tip") == "The Rumor"
}

test "The Division reports the smaller number of crowds that it tried" {
  set_time_limit(2m)
  tab = open_paused(:division, clerk.solution(:division))
  try_every_crowd(tab)
  expect report(tab)[1] == "82 crowds were tried, and every one settles on the right answer."
}

test "each seat has its own crowd's verdict, and stands by its numbers on the axes" {
  set_time_limit(2m)

  // With nothing to cancel them, a lone hoof gives in to any horn, and two hooves never do.
  tab = open_paused(:majority, clerk.solution(:division)[1..])
  try_every_crowd(tab)
  expect tab.texts(css(".key .note"))
    == ["always ends right: 32", "can agree wrongly: 1", "can waver for ever: 55"]
  seat = tab.bounding_box("3 horned and 6 hoofed: can waver for ever")
  row = tab.bounding_boxes(css(".seats small", text: "6"))[0]
  column = tab.bounding_boxes(css(".seats small", text: "3"))[1]
  expect seat.y < row.y + row.height / 2.0 < seat.y + seat.height
  expect seat.x < column.x + column.width / 2.0 < seat.x + seat.width
}

test "a failure that chance would rarely show is replayed in the square" {
  set_time_limit(2m)

  // The news is lost only if the two horns meet before either meets anyone else.
  lose_horns = Rule(Role(has: [:horn], sheds: [:horn]), Role(has: [:horn], sheds: [:horn]))
  tab = open_paused(:rumor, [spread, lose_horns] + clerk.solution(:rumor))
  try_every_crowd(tab)
  tab.click("2 horned and 10 plain: can agree wrongly")
  expect becomes_true(5s, () => mood(tab) == "Agreed, but wrong.")
}

// Left to chance, these drawn rules seldom end this way, let alone in so few meetings.
table Mishap | seed: Int | seat: Str            | meetings: Int | mood: Str {
  wrong      | 8691      | "can agree wrongly"  | 8             | "Agreed, but wrong."
  stalled    | 3887      | "can stall"          | 10            | "Stalled."
  restless   | 2632      | "can waver for ever" | 4             | "Restless."
}

test "a seat's replay comes to the ending that the seat names, at its last meeting" {
  set_time_limit(3m)
  mishap = each(Mishap.all)
  tab = open_paused(:majority, drawn_rules(mishap.seed))
  tab.click("10×")
  try_every_crowd(tab)
  tab.click("4 horned and 2 hoofed: {mishap.seat}")
  tab.click("Pause")
  for held in 1..=mishap.meetings {
    expect mood(tab) == "Debating."
    tab.click("One meeting")
    expect becomes_true(5s, () => meetings(tab) == held.with_noun("meeting", "meetings"))
  }

  expect mood(tab) == mishap.mood
}

test "a trial that's interrupted gives no verdict, and passes nothing" {
  set_time_limit(2m)
  tab = open_paused(:rumor, clerk.solution(:rumor))
  tab.click("Try every crowd")
  wait(100ms)
  expect report(tab) == ["In session…"]
  if each(true, false) { tab.click("Add a rule") } else { choose(tab, :veto) }
  wait(3s)
  expect tab.count(css(".seat[data-outcome=untried]")) == 88 and tab.count(css(".passed")) == 0
}

test "a verdict doesn't follow the same rules to another motion" {
  set_time_limit(2m)
  tab = open_paused(:odd, [])
  try_every_crowd(tab)
  expect report(tab)[0] == "Not passed"
  choose(tab, :veto)
  expect tab.count(css(".seat[data-outcome=untried]")) == 88
}

test "an edit in another tab stops this tab's trial, and starts its crowd over" {
  set_time_limit(2m)
  tab = open_paused(:rumor, clerk.solution(:rumor))
  other = open_tab("/")
  other.set_frame_rate(5)
  tab.click("Skip 100 meetings")
  tab.click("Try every crowd")
  wait(100ms)
  expect report(tab) == ["In session…"] and meetings(tab) == "100 meetings"
  other.click("Delete rule 1")
  wait(3s)
  expect tab.count(css(".seat[data-outcome=untried]")) == 88 and meetings(tab) == "0 meetings"
  expect tab.count(css(".passed")) == 0 and other.count(css(".passed")) == 0
}

test "an etiquette with too many futures gets no verdict" {
  set_time_limit(5m)

  // This answers rightly, but the winged go on shuffling all their other limbs.
  tab = open_paused(:rumor, [
    Rule(Role(has: [:wing]), Role(lacks: [:wing], grows: [:wing])),
    Rule(Role(has: [:horn], lacks: [:wing], grows: [:wing]), Role()),
    Rule(Role(has: [:wing, :tail], sheds: [:tail]), Role(has: [:tail], sheds: [:horn])),
    Rule(Role(has: [:tail], grows: [:hoof]), Role(sheds: [:hoof, :tail])),
    Rule(Role(has: [:wing], grows: [:horn]), Role(grows: [:tail])),
    Rule(Role(grows: [:tail]), Role()),
  ])
  try_every_crowd(tab)
  expect report(tab)[0] == "No verdict" and tab.count(css(".passed")) == 0
  expect tab.count(css("button.seat[data-outcome=tangled]")) == 1
  tried = tab.count(css("button.seat[data-outcome=right]")) + 1
  expect report(tab)[1].starts_with("Crowd {tried} of 88 has too many futures")
}

test "a failure leaves the map where it was, and its last row is in reach before the minutes end" {
  set_time_limit(2m)
  tab = open_paused(:rumor, clerk.draft(:rumor))
  seats = tab.bounding_box(css(".seats"))
  try_every_crowd(tab)
  expect tab.bounding_box(css(".seats")) == seats

  // In this window the map goes below the summary, and off the first screen.
  tab.resize(1200, 800)
  tab.scroll_by(css(".order-paper h2"), 0, 300)
  wait(400ms)
  last_row = tab.bounding_box("12 horned and 0 plain: always ends right")
  expect last_row.y + last_row.height <= 800.0
}

// The clerk's rules for The Rule of Three fail without their last.
fn open_failed_threes() -> BrowserTab {
  tab = open_paused(:threes, clerk.solution(:threes)[..5])
  try_every_crowd(tab)
  tab
}

fn shows_whole_picture(tab: BrowserTab, window_height: Int) -> Bool {
  wait(400ms)
  box = tab.bounding_box(css("#crowd"))
  box.y >= 0.0 and box.y + box.height <= F64(window_height)
}

test "a replay that's begun from beside the minutes has the whole square in view" {
  set_time_limit(3m)
  tab = open_failed_threes()
  for (width, height, button) in [
    (1250, 800, css(".seat[aria-label^='6 horned and 6 plain']")),
    (1181, 780, "Watch it go wrong"),
  ] {
    tab.resize(width, height)
    tab.click("Read what went wrong")
    expect not shows_whole_picture(tab, height)
    tab.click(button)
    expect shows_whole_picture(tab, height)
  }
}

test "a replay brings the whole picture into view from anywhere, in any window that's tall enough" {
  set_time_limit(5m)
  tab = open_failed_threes()
  for width in [390, 800, 1000, 1200, 1366, 1500] {
    tab.resize(width, 800)
    just_enough = (tab.bounding_box(css("#crowd")).height.to_int() else panic("it's drawn")) + 4
    for height in [just_enough, 780, 1000] {
      tab.resize(width, height)
      for scroll in [-5000.0, 600.0, 5000.0] {
        // A key press scrolls nothing, as a click on a button that's out of sight would.
        tab.focus("Watch it go wrong")
        tab.scroll_by("Watch it go wrong", 0, scroll)
        tab.press("enter")
        expect shows_whole_picture(tab, height)
      }
    }
  }
}

test "a replay leaves the page where it is if the square is already in view beside the minutes" {
  set_time_limit(2m)
  tab = open_failed_threes()
  tab.resize(1366, 900)
  tab.click("Read what went wrong")
  minutes = tab.bounding_box(css("#minutes"))
  tab.click("Watch it go wrong")
  expect shows_whole_picture(tab, 900) and tab.bounding_box(css("#minutes")) == minutes
}

test "reading what went wrong brings up the minutes of the whole replay, and leaves the trial" {
  set_time_limit(2m)
  tab = open_paused(:rumor, clerk.draft(:rumor))
  tab.resize(each(390, 1366), 800)
  try_every_crowd(tab)
  tab.click("Play")
  tab.press_in("Read what went wrong", "enter")
  wait(3s)
  panel = tab.bounding_box(css("#minutes"))
  expect 0.0 <= panel.y <= 800.0 - panel.height and tab.is_focused(css("#minutes"))
  expect tab.is_visible("Play") and counts(tab) == ["1 horned", "1 plain"]
  expect meetings(tab) == "1 meeting" and standing(tab) == hopeless
  expect tab.texts(css(".lines li"))
    == ["The start", "Meeting 1 Rule 1 plain to winged and horned to horned"]
  expect tab.texts(css(".next .heading")) == ["Rule 1 changes nothing"]

  press_line(tab, 0)
  expect report(tab)[0] == "Not passed"
  tab.click("Add a rule")
  expect titles(tab) == ["The start"]
}

test "reading a replay that had a chance shows where it was lost" {
  set_time_limit(2m)
  tab = open_paused(:majority, clerk.solution(:division))
  try_every_crowd(tab)
  tab.click("Read what went wrong")
  expect counts(tab) == ["2 horned", "2 hoofed"]
  expect standing(tab) == "The right answer was lost at meeting 1, by rule 2."
  expect titles(tab) == ["The start"] + titled(1, 3) and mood(tab) == "Stalled."
}

test "a seat with a tick plays its crowd from the start, and leaves the verdict" {
  set_time_limit(2m)
  tab = open_paused(:rumor, clerk.draft(:rumor))
  try_every_crowd(tab)
  tab.click("Read what went wrong")
  tab.click("3 horned and 2 plain: always ends right")
  expect legend(tab) == ["3 horned", "2 plain"] and meetings(tab) == "0 meetings"
  expect titles(tab) == ["The start"] and report(tab)[0] == "Not passed"
  expect tab.is_visible("Pause") and becomes_true(5s, () => meetings(tab) != "0 meetings")
}
