import test_tabs { BrowserTab, css, wait }
import ./clerk
import ./helpers {
  choose, counts, legend, meetings, open_crowd, open_paused, report, right_answer, try_every_crowd,
  uses,
}
import ./rules { Role, Rule }

with test_tabs

const about_ties = "The trial doesn't try ties in this motion."
const about_size = "The trial doesn't try crowds of more than 12."

fn note(tab: BrowserTab) -> Text { tab.texts(css(".omission")).join("") }

test "ties in The Division and crowds of more than 12 have a note, and others have none" {
  set_time_limit(2m)
  tab = open_paused(:division, [])
  expect note(tab) == "" and tab.count(css(".omission[role=status]")) == 1
  steps: List<(List<Text>, Text, Text, Text)> = [
    (["Fewer horned", "Fewer horned"], "4 horned, 4 hoofed", "no wings", about_ties),
    (
      ["More horned", "More horned", "More hoofed", "More hoofed"],
      "6 horned, 6 hoofed",
      "no wings",
      about_ties,
    ),
    (["More horned", "Fewer hoofed"], "7 horned, 5 hoofed", "all wings", ""),
    (["More hoofed"], "7 horned, 6 hoofed", "all wings", about_size),
    (["More hoofed"], "7 horned, 7 hoofed", "no wings", about_size),
  ]
  for (presses, came, answer, expected) in steps {
    for button in presses { tab.click(button) }
    expect counts(tab).join(", ") == came
    expect right_answer(tab) == answer and note(tab) == expected
  }

  choose(tab, :majority)
  for _ in 0..2 { tab.click("Fewer horned") }
  expect counts(tab) == ["4 horned", "4 hoofed"] and note(tab) == ""
}

test "a tie is still marked beside a pass" {
  set_time_limit(2m)
  tab = open_paused(:division, clerk.solution(:division))
  for _ in 0..2 { tab.click("Fewer horned") }
  try_every_crowd(tab)
  expect report(tab)[0] == "Passed!" and note(tab) == about_ties
}

test "the note fits just below the counts, whose buttons stay put as it comes and goes" {
  set_time_limit(3m)

  // The next horned creature brings a second digit as well as the note.
  tab = open_paused(:two_thirds, [])
  for _ in 0..2 { tab.click("More horned") }
  for width in [320, 340, 390, 768, 920, 1200] {
    tab.resize(width, 900)
    buttons = tab.bounding_boxes(css(".stepper button"))
    tab.click("More horned")
    expect note(tab) == about_size and tab.bounding_boxes(css(".stepper button")) == buttons
    (box, panel) = (tab.bounding_box(css(".omission")), tab.bounding_box(css("#square")))
    expect 0.0 < box.y - buttons[0].y < 80.0 and box.x + box.width <= panel.x + panel.width
    expect not tab.overflows_horizontally(css(".controls"))
    tab.click("Fewer horned")
    expect note(tab) == "" and tab.bounding_boxes(css(".stepper button")) == buttons
  }
}

test "the right answer follows who came, and not the limbs that are left" {
  tab = open_paused(:seconder, [Rule(Role(sheds: [:horn]), Role(sheds: [:horn]))])
  tab.click("Skip 100 meetings")
  expect counts(tab) == ["3 horned", "6 plain"]
  expect right_answer(tab) == "all wings"
  tab.click("Fewer horned")
  tab.click("Fewer horned")
  expect right_answer(tab) == "no wings"
  expect legend(tab) == ["7 plain"] and meetings(tab) == "98 meetings"
}

test "time can be paused, stepped, skipped and played" {
  set_time_limit(2m)
  tab = open_paused(:rumor, [Rule(Role(has: [:tail]), Role()), Rule {}])
  wait(3s)
  expect meetings(tab) == "0 meetings"
  tab.click("One meeting")
  tab.click("One meeting")
  wait(6s)
  expect meetings(tab) == "2 meetings"
  tab.click("Skip 100 meetings")
  expect meetings(tab) == "102 meetings"
  expect uses(tab) == ["used 0 times", "used 102 times"]
  tab.click("Play")
  wait(3s)
  expect meetings(tab) != "102 meetings"
}

test "at ten times the speed, two creatures meet many times in three seconds" {
  set_time_limit(2m)

  // A meeting takes from 0.8 to about 2 seconds, with the walk.
  tab = open_crowd(:rumor, clerk.draft(:rumor), 1, 1, pace: 10)
  tab.click("Play")
  wait(3s)
  expect meetings(tab).cut(' ').0.to_int() is some(14..=38)
}
