import test_tabs { BrowserTab, css }
import ./clerk
import ./helpers { choose, counts, open_paused, report, right_answer, try_every_crowd }

with test_tabs

const about_ties = "The trial doesn't try ties in this motion."
const about_size = "The trial doesn't try crowds of more than 12."

fn note(tab: BrowserTab) -> Text { tab.texts(css(".omission")).join("") }

test "ties in The Division and crowds of more than 12 have a note, and others have none" {
  set_time_limit(2m)
  tab = open_paused(:division, [])
  expect note(tab) == "" and tab.count(css(".omission[role=status]")) == 1
  steps: List<(List<Text>, Text, Text, Text)> = [
    (["Fewer horned", "Fewer horned"], "4 horned, 4 hoofed", "no wings", about_ties),
    (
      ["More horned", "More horned", "More hoofed", "More hoofed"],
      "6 horned, 6 hoofed",
      "no wings",
      about_ties,
    ),
    (["More horned", "Fewer hoofed"], "7 horned, 5 hoofed", "all wings", ""),
    (["More hoofed"], "7 horned, 6 hoofed", "all wings", about_size),
    (["More hoofed"], "7 horned, 7 hoofed", "no wings", about_size),
  ]
  for (presses, came, answer, expected) in steps {
    for button in presses { tab.click(button) }
    expect counts(tab).join(", ") == came
    expect right_answer(tab) == answer and note(tab) == expected
  }

  choose(tab, :majority)
  for _ in 0..2 { tab.click("Fewer horned") }
  expect counts(tab) == ["4 horned", "4 hoofed"] and note(tab) == ""
}

test "a tie is still marked beside a pass" {
  set_time_limit(2m)
  tab = open_paused(:division, clerk.solution(:division))
  for _ in 0..2 { tab.click("Fewer horned") }
  try_every_crowd(tab)
  expect report(tab)[0] == "Passed!" and note(tab) == about_ties
}

test "the note fits just below the counts, whose buttons stay put as it comes and goes" {
  set_time_limit(3m)

  // The next horned creature brings a second digit as well as the note.
  tab = open_paused(:two_thirds, [])
  for _ in 0..2 { tab.click("More horned") }
  for width in [320, 340, 390, 768, 920, 1200] {
    tab.resize(width, 900)
    buttons = tab.bounding_boxes(css(".stepper button"))
    tab.click("More horned")
    expect note(tab) == about_size and tab.bounding_boxes(css(".stepper button")) == buttons
    (box, panel) = (tab.bounding_box(css(".omission")), tab.bounding_box(css("#square")))
    expect 0.0 < box.y - buttons[0].y < 80.0 and box.x + box.width <= panel.x + panel.width
    expect not tab.overflows_horizontally(css(".controls"))
    tab.click("Fewer horned")
    expect note(tab) == "" and tab.bounding_boxes(css(".stepper button")) == buttons
  }
}
