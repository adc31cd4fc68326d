import ./body { hoofed, horned, plain }
import ./sample_rules { cancel }

const start = Census.of([horned, horned, horned, hoofed, hoofed])

test "three horned and two hoofed can cancel out twice" {
  futures = explore([cancel], start, 100) else panic("it's small")
  expect futures.censuses.map(census => census.count(plain)) == [0, 2, 4]
  expect futures.distances(at => at == 1) == [some(1), some(0), none]

  clash = Pair { first: horned, second: hoofed }
  expect futures.route_to(2) == [clash, clash]
  expect futures.route_to(0).is_empty()
}

test "the search gives up only past its limit" {
  expect explore([cancel], start, 3) is not none
  expect explore([cancel], start, 2) is none
}
