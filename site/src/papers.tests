import ./helpers { finished }
import ./sample_rules { both, spread, tell }

test "the next motion skips those that have passed, and goes round at the end" {
  fewest_rules = Map.of([Motion.rumor, Motion.lone_voice], motion => (motion, Size(3)))
  expect Papers { fewest_rules }.next_motion(:veto) == :quorum
  expect Papers { fewest_rules }.next_motion(:threes) == :seconder
}

test "a rule can be added beside one that was saved with the largest id" {
  expect unused_id([Article { id: 1 << 56, rule: Rule {} }]) != 1 << 56
}

test "there's an unused id, whatever ids are saved" (ids: List<Size>) {
  expect not ids.has(unused_id(ids.map(id => Article { id, rule: Rule {} })))
}

// The Rumor's stamp and kept rules after these passes. An earlier version may have left a `stamp`.
fn after_passes(stamp: Size?, passes: List<List<Rule>>) -> (Size?, List<Rule>?) {
  var saved = Papers {}
  if stamp is some(size) { saved.fewest_rules[:rumor] = size }
  for rules in passes { saved.record_pass(finished(:rumor, rules)) }

  (saved.fewest_rules.get(:rumor), saved.kept_rules.get(:rumor))
}

test after_passes {
  none, [[spread, tell]]                 => (2, [spread, tell])
  none, [[spread, tell], [both, spread]] => (2, [spread, tell])
  none, [[spread, tell], [both]]         => (1, [both])
  none, [[both], [spread, tell]]         => (1, [both])
  1, [[spread, tell]]                    => (1, none)
  2, [[spread, tell], [both, spread]]    => (2, [spread, tell])
  3, [[spread, tell]]                    => (2, [spread, tell])
}

test "saved rules that aren't as many as their stamp says can't be read" {
  kept = `"kept_rules":[["rumor",[{}]]]}`
  expect json.try_decode<Papers>(`{"fewest_rules":[["rumor",1]],` + kept) is not none
  expect json.try_decode<Papers>(`{"fewest_rules":[["rumor",2]],` + kept) is none
  expect json.try_decode<Papers>(`{"fewest_rules":[["veto",1]],` + kept) is none
}
