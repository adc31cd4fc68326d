expect body_name(Body {}) == "plain"
expect body_name(Body { hoof: true, wing: true }) == "hoofed, winged"

expect rule_sentence(Rule {}) == "When anyone meets anyone, nothing changes."

expect rule_sentence(Rule(Role(has: [:horn], grows: [:wing]), Role(grows: [:wing])))
  == "When one with a horn meets anyone, both grow a wing."

expect rule_sentence(Rule(Role(sheds: [:tail, :wing]), Role(has: [:horn, :hoof], lacks: [:wing])))
  == "When anyone meets one with a horn, a hoof and no wing, the first sheds the tail and wing."

expect what_happens(Rule(Role(grows: [:tail], sheds: [:horn]), Role(grows: [:horn])))
  == "the first grows a tail and sheds the horn, and the second grows a horn"
