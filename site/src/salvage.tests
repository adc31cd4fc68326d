import ./body { horned, plain }
import ./clerk
import ./futures { explore }
import ./motions { Motion }

test "the search gives up exactly when it would pass its limit" {
  // The first line weighs one census and meets it. The second weighs two, and meets the new one.
  lines = List.filled(2, Pair { first: horned, second: horned })
  (rules, start) = (clerk.solution(:odd), Census.of(List.filled(4, horned) + [plain]))
  expect lines_to_keep(rules, start, lines, 203) == [true, true]
  expect lines_to_keep(rules, start, lines, 202) is none
}

// No story can lead to more censuses, or more meetings in them, than the crowd's futures have.
test "any 240 lines under the clerk's rules are within the limit, in every crowd of up to 12" {
  set_time_limit(3m)
  rules = clerk.solution(each(Motion.all))

  // The others are plain in one of these, and hoofed in the other.
  for motion in [Motion.rumor, :veto] {
    for turnout in motion.turnouts() {
      futures = explore(rules, Census.of(motion.bodies(turnout)), 20_000) else panic("it passes")
      meetings = futures.steps.sum(steps => steps.size)
      expect 240 * futures.censuses.size + steps_to_meet * meetings <= step_limit
    }
  }
}
