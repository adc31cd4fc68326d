import ./body { horned, plain }
import ./clerk
import ./crowd { Couple }
import ./motions { Turnout }

fn after(meetings: Int) -> Sitting {
  var sitting = Sitting(:rumor, Turnout { horned: 1, others: 3 }, clerk.draft(:rumor))
  for _ in 0..4 { sitting.meet(Couple { first: 1, second: 2 }) }
  for _ in 4..meetings { sitting.meet(Couple { first: 0, second: 1 }) }

  sitting
}

test "a wing that grows at the fifth meeting of 19 shows from a quarter of the way along" {
  expect blocks(after(19).record, 19) == [
    Block { body: plain, left: 0.0, right: 0.25, bottom: 0.0, top: 0.75 },
    Block { body: horned, left: 0.0, right: 0.25, bottom: 0.75, top: 1.0 },
    Block { body: plain, left: 0.25, right: 1.0, bottom: 0.0, top: 0.5 },
    Block { body: horned, left: 0.25, right: 1.0, bottom: 0.5, top: 0.75 },
    Block { body: Body { wing: true }, left: 0.25, right: 1.0, bottom: 0.75, top: 1.0 },
  ]
}

test "the chart stops only once nobody can change" {
  var sitting = after(58)
  expect last_meeting_shown(sitting) == 58
  sitting.meet(Couple { first: 0, second: 2 })
  for _ in 0..100 { sitting.meet(Couple { first: 0, second: 3 }) }
  expect last_meeting_shown(sitting) == 80
}
