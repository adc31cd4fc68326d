// Rules that several tests share.
import ./rules { Role, Rule }

// Rules for The Rumor, which `both` passes alone, and `spread` and `tell` pass in that order.
pub const spread = Rule(Role(has: [:wing]), Role(grows: [:wing]))
pub const tell = Rule(Role(has: [:horn]), Role(grows: [:wing]))
pub const both = Rule(Role(has: [:horn], grows: [:wing]), Role(grows: [:wing]))

// A horn and a hoof cancel each other out.
pub const cancel = Rule(Role(has: [:horn], sheds: [:horn]), Role(has: [:hoof], sheds: [:hoof]))

// A tail comes or goes at every meeting, so each has a line in the minutes.
pub const wag: List<Rule> = [
  Rule(Role(has: [:tail], sheds: [:tail]), Role()),
  Rule(Role(grows: [:tail]), Role()),
]

// In The Rumor, a crowd of two goes wrong if the plain one is first to grow a tail. It then flaps
// its wings at every meeting.
pub const tail_race: List<Rule> = [
  Rule(Role(has: [:horn, :tail], grows: [:wing]), Role(grows: [:wing])),
  Rule(Role(has: [:wing], sheds: [:wing]), Role(has: [:wing], sheds: [:wing])),
  Rule(Role(has: [:tail], grows: [:wing]), Role(grows: [:wing])),
  Rule(Role(grows: [:tail]), Role()),
]

// Each creature goes through four bodies, and keeps its horn and its wing. Three creatures can
// share out four bodies in 20 ways, four in 35, six in 84, seven in 120 and eight in 165.
pub const fidget: List<Rule> = [
  Rule(Role(lacks: [:tail], grows: [:tail]), Role()),
  Rule(Role(lacks: [:hoof], grows: [:hoof], sheds: [:tail]), Role()),
]

// In The Seconder, a horned creature that meets a plain one gives up its horn, by rule 3. That does
// no harm if it came alone, but loses the answer if two came. Everyone else wags for ever.
pub const lose_heart: List<Rule> = [
  Rule(Role(has: [:horn], grows: [:wing]), Role(has: [:horn], grows: [:wing])),
  spread,
  Rule(Role(has: [:horn], sheds: [:horn]), Role()),
] + wag
