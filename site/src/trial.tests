import ./clerk
import ./helpers { finished }

test "the clerk's etiquette passes each motion, and the draft doesn't" {
  set_time_limit(2m)
  motion = each(Motion.all)
  trial = finished(motion, clerk.solution(motion))
  expect trial.flaws().first() is none
  expect trial.has_passed()
  expect trial.findings.size == if motion == :division { 82 } else { 88 }
  expect not finished(motion, clerk.draft(motion)).has_passed()
}

test "an etiquette for The Division fails The Majority on the ties alone" {
  flaws = finished(:majority, clerk.solution(:division)).flaws()
  expect flaws.map(flaw => flaw.turnout)
    == List.filled_by(5, at => Turnout { horned: at + 2, others: at + 2 })
}

test "a trial hasn't passed until its last crowd is tried" {
  expect not Trial(:rumor, clerk.solution(:rumor)).with_next_crowd().has_passed()
}

// README.md gives this limit, and judge.tests checks that the judge keeps to the one it's given.
expect census_limit == 20_000
