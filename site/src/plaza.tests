fn run(edit plaza: Plaza, seconds: Int, is_mingling: Bool) -> List<Couple> {
  var met = List<Couple>()
  for _ in 0..seconds * 20 {
    met.append(plaza.advance(0.05, is_mingling).map(it => it.couple()))
    busy = plaza.encounters.flat_map(it => [it.couple().first, it.couple().second])
    expect Set.of(busy).size == busy.size
    expect plaza.walkers.all(it => it.at.x.hypot(it.at.y) < 1.1)
  }

  met
}

test "every couple meets, in both orders and about equally often" {
  size = each(2, 3, 4, 5, 8)
  var plaza = Plaza(size, [], 7)
  var tally = Map<Couple, Int>()
  for couple in run(edit plaza, 2000, true) { tally.get_or_insert(couple, 0) += 1 }
  expect tally.size == size * (size - 1)
  mean = tally.values().sum() / tally.size
  expect tally.all((_, count) => mean / 2 < count < mean * 2)
}

// A pass only promises that some run of meetings settles a crowd, so chance mustn't leave one out.
test "a long skip has every run of three meetings" {
  size = each(2, 3, 4, 5)
  run_count = (size * (size - 1)).pow(3)
  var plaza = Plaza(size, [], 7)
  runs = plaza.skip(60 * run_count).chunks(3).map(three => (three[0], three[1], three[2]))
  expect Set.of(runs).size == run_count
}

test "during a pause, only the meetings that were asked for take place" {
  var plaza = Plaza(6, [], 1)
  _ = run(edit plaza, 3, true)
  plaza.postpone()
  expect run(edit plaza, 10, false).is_empty()

  asked = [Couple { first: 0, second: 5 }, Couple { first: 5, second: 2 }]
  for couple in asked { plaza.introduce(Appointment(couple)) }
  expect run(edit plaza, 10, false) == asked
}

type Delay = Int where 0 <= it <= 6

test "each creature keeps to the agenda through a pause, a step and a skip" (
  seed: u8,
  seconds: Delay,
) {
  agenda = [(0, 1), (2, 3), (1, 2), (4, 0), (3, 4), (0, 1)].map(((first, second)) => Couple {
    first,
    second,
  })

  var plaza = Plaza(6, agenda, seed)
  var met = run(edit plaza, seconds, true)
  plaza.postpone()
  plaza.request_next()
  met.append(run(edit plaza, 1, false))
  met.append(plaza.skip(20).map(it => it.couple()))
  for creature in 0..6 {
    planned = agenda.filter(it => it.first == creature or it.second == creature)
    expect met.filter(it => it.first == creature or it.second == creature)[..planned.size]
      == planned
  }
}

test "nothing that was under way or planned takes place once it's called off" {
  agenda = List.filled(50, Couple { first: 0, second: 3 })
  var plaza = Plaza(6, agenda, 1)
  _ = plaza.advance(0.01, true)
  plaza.request_next()
  plaza.call_off()
  expect run(edit plaza, 10, false).is_empty()
  expect plaza.skip(20) == Plaza(6, [], 1).skip(20)
}

test "when one comes or goes, the rest stand still, and no meeting that was planned takes place" {
  size = each(3, 12, 23)
  var plaza = Plaza(size, List.filled(50, Couple { first: 0, second: 2 }), 1)
  _ = run(edit plaza, 3, true)
  plaza.request_next()
  stood = copy plaza.walkers
  plaza.make_way(:comes(1))
  expect plaza.walkers[..1] + plaza.walkers[2..] == stood
  expect stood.all(walker => walker.at.distance_to(plaza.walkers[1].at) > elbow_room)
  plaza.make_way(:goes(1))
  expect run(edit plaza, 10, false).is_empty() and plaza.walkers == stood
}
