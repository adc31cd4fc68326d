import ./body { hoofed, horned, plain }
import ./clerk
import ./sample_rules { cancel }

test "a meeting leaves the bystanders alone, even those with the same body" {
  var crowd = Crowd([horned, horned, hoofed, hoofed])
  crowd.meet([cancel], 3, 1)
  expect crowd.bodies == [horned, plain, hoofed, plain]
  expect crowd.census().bodies() == [plain, horned, hoofed]
  expect crowd.census().count(plain) == 2
}

test "a creature can't meet itself" {
  census = Census.of([horned, plain, plain])
  expect not census.can_meet(Pair { first: horned, second: horned })
  expect census.can_meet(Pair { first: plain, second: plain })
}

test "wings are counted whatever other limbs they come with" (bodies: List<Body>) {
  expect Census.of(bodies).winged() == bodies.count(body => body.wing)
}

test "a body is looked for from either end, passing over one who's spoken for" {
  crowd = Crowd([plain, horned, horned, horned, plain])
  expect crowd.one_with(horned) == 1 and crowd.one_with(horned, but: 1) == 2
  expect crowd.one_with(horned, from: :back) == 3 and crowd.one_with(hoofed) is none
}

test "nobody stands in to meet itself" {
  twins = Pair { first: horned, second: horned }
  expect Crowd([plain, horned, hoofed]).couple_for(twins, none, 1) is none
  expect Crowd([plain, horned, hoofed]).couple_for(twins, 1, 2) is none
  expect Crowd([horned, horned]).couple_for(twins, none, 0) == Couple { first: 1, second: 0 }
}

test "a route is cast with the bodies that creatures have by then" {
  route = [Pair { first: hoofed, second: horned }, Pair { first: plain, second: plain }]
  expect Crowd([horned, horned, hoofed]).cast(clerk.solution(:division), route)
    == [Couple { first: 2, second: 1 }, Couple { first: 1, second: 2 }]
}
