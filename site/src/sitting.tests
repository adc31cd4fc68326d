import ./clerk
import ./sample_rules { wag }

test "every meeting is counted, and only those that change someone are recorded" {
  var sitting = Sitting(:division, Turnout { horned: 2, others: 1 }, clerk.solution(:division))
  sitting.meet(Couple { first: 2, second: 0 })
  sitting.meet(Couple { first: 0, second: 2 })
  sitting.meet(Couple { first: 0, second: 1 })
  sitting.meet(Couple { first: 0, second: 1 })
  expect sitting.meetings == 4 and sitting.changes == 2 and sitting.rule_uses == [1, 2, 0]
  expect sitting.record.map(entry => (entry.meeting, entry.census.winged()))
    == [(0, 0), (1, 0), (3, 2)]
}

test "a long sitting forgets its oldest changes" {
  var sitting = Sitting(:odd, Turnout { horned: 1, others: 1 }, wag)
  for _ in 0..1000 { sitting.meet(Couple { first: 0, second: 1 }) }
  expect sitting.record.size == 240 and sitting.record[0].meeting == 761
}

test "a citation goes by the bodies that the couple arrived with" {
  var sitting = Sitting(:division, Turnout { horned: 2, others: 1 }, clerk.solution(:division))
  couple = Couple { first: 2, second: 0 }
  sitting.meet(couple)
  expect sitting.citation(couple) == "Rule 1"
  sitting.meet(couple)
  expect sitting.citation(couple) is none
}
