// The answers for each crowd of this size, from no horned up to all horned.
fn answers(motion: Motion, size: Headcount) -> Text {
  votes = List.filled_by(size + 1, horns => motion.answer(Turnout {
    horned: horns,
    others: size - horns,
  }))

  votes.map(vote => if vote == :aye { "A" } else { "." }).join("")
}

expect answers(:rumor, 6) == ".AAAAAA"
expect answers(:seconder, 6) == "..AAAAA"
expect answers(:veto, 6) == "......A"
expect answers(:lone_voice, 6) == ".A....."
expect answers(:quorum, 6) == "...AAAA"
expect answers(:division, 5) == "...AAA"
expect answers(:majority, 6) == "....AAA" and answers(:majority, 5) == "...AAA"
expect answers(:odd, 6) == ".A.A.A."
expect answers(:dead_heat, 6) == "...A..."
expect answers(:two_thirds, 6) == "....AAA" and answers(:two_thirds, 5) == "....AA"
expect answers(:landslide, 6) == "....AAA" and answers(:landslide, 5) == "....AA"
expect answers(:threes, 6) == "A..A..A"

// No claim can read English, so this sets each motion's words beside answers worked out by hand.
fn as_put(motion: Motion) -> (Text, Text) { (motion.condition(), answers(motion, 12)) }

test as_put {
  :rumor      => ("at least one came horned", ".AAAAAAAAAAAA")
  :seconder   => ("at least two came horned", "..AAAAAAAAAAA")
  :veto       => ("nobody came hoofed", "............A")
  :lone_voice => ("just one came horned", ".A...........")
  :quorum     => ("at least three came horned", "...AAAAAAAAAA")
  :division   => ("more came horned than hoofed", ".......AAAAAA")
  :majority   => ("the horned outnumber the hoofed", ".......AAAAAA")
  :odd        => ("an odd number came horned", ".A.A.A.A.A.A.")
  :dead_heat  => ("the horned and the hoofed are tied", "......A......")
  :two_thirds => ("at least two thirds came horned", "........AAAAA")
  :landslide  => ("the horned lead the hoofed by two or more", ".......AAAAAA")
  :threes     => ("a multiple of three came horned", "A..A..A..A..A")
}

test "each crowd of 2 to 12 is tried once, but for ties in The Division" {
  motion = each(Motion.all)
  turnouts = motion.turnouts()
  for horns in 0..=12 {
    for others in 0..=12 {
      is_tried = 2 <= horns + others <= 12 and not (motion == :division and horns == others)
      expect turnouts.count(it => it == Turnout { horned: horns, others }) == Int(is_tried)
    }
  }
}

test "a count moves by one, up to 12 of a kind and down to 2 in all" {
  full = Turnout { horned: 12, others: 0 }
  expect full.shifted(:horned, :fewer) == Turnout { horned: 11, others: 0 }
  expect full.shifted(:others, :more) == Turnout { horned: 12, others: 1 }
  expect full.shifted(:horned, :more) is none and full.shifted(:others, :fewer) is none
  expect Turnout { horned: 1, others: 1 }.shifted(each(Kind.horned, Kind.others), :fewer) is none
}
