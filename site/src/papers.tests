test "the next motion skips those that have passed, and goes round at the end" {
  fewest_rules = Map.of([Motion.rumor, Motion.lone_voice], motion => (motion, Size(3)))
  expect Papers { motion: :veto, fewest_rules }.next_motion() == :quorum
  expect Papers { motion: :threes, fewest_rules }.next_motion() == :seconder
}

test "a rule can be added beside one that was saved with the largest id" {
  expect unused_id([Article { id: 1 << 56, rule: Rule {} }]) != 1 << 56
}

test "there's an unused id, whatever ids are saved" (ids: List<Size>) {
  expect not ids.has(unused_id(ids.map(id => Article { id, rule: Rule {} })))
}
