// The clerk of the house has a briefing, a hint and a working etiquette for each motion.
import ./motions { Motion }
import ./rules { Role, Rule }

pub table briefing(motion: Motion) -> Str {
  :rumor      => "These creatures remember nothing, and speak only in limbs. A wing means aye, and no wing means nay. Your rules say what two become when they meet. This draft leaves somebody out."
  :seconder   => "One horn only proposes. Nothing carries until a second horn is found."
  :veto       => "The house is for it, unless there's a single hoof anywhere in the square."
  :lone_voice => "One prophet is believed. Two are a quarrel, and none is a silence."
  :quorum     => "Three horns make a quorum, but only two creatures can ever meet."
  :division   => "Two parties, and no way to count either. No tied crowd is tried, yet."
  :majority   => "The great question. This time there may be a tie, and a tie means nay."
  :odd        => "If the horned all paired off to dance, would one be left standing?"
  :dead_heat  => "The house takes flight only when it's in perfect balance."
  :two_thirds => "To change the constitution takes two horned for each one hoofed."
  :landslide  => "A lead of one is an accident. A lead of two is a mandate."
  :threes     => "The horned sit only in threes. If none came, that's a multiple of three too."
}

pub table hint(motion: Motion) -> Str {
  :rumor      => "A horned creature tells everyone else. If there's only one, who tells it?"
  :seconder   => "Only a meeting of two horns proves anything. After that, let the wings spread."
  :veto       => "Make hooves catching. Below that rule, let any two creatures be hopeful."
  :lone_voice => "Let a tail mean “I've heard of two horns”, and put that news above all other rules."
  :quorum     => "One creature can carry two votes: a horn and a tail, while its partner sheds its horn."
  :division   => "If a horn and a hoof cancel each other out, the lead stays the same. Who is left?"
  :majority   => "Have each canceled pair leave a tail that argues for nay, until a horn removes it."
  :odd        => "Two horns can cancel out. Leave a tail to argue for nay, in case they were the last."
  :dead_heat  => "Cancel horns against hooves. This time the tail says aye, and any survivor says nay."
  :two_thirds => "It takes two horns to cancel a hoof. A tail can mark a hoof that has met its first."
  :landslide  => "Merge two horns into a horn with a tail. Only that says aye, and a hoof halves it."
  :threes     => "Count 0, 1 and 2 as plain, horn and hoof. Of two counters, one retires with a tail."
}

// The rules that a player starts from.
pub fn draft(motion: Motion) -> List<Rule> {
  if motion == :rumor { [Rule(Role(has: [:horn]), Role(grows: [:wing]))] } else { [] }
}

const says_aye = Role(grows: [:wing])
const says_nay = Role(sheds: [:wing])
const gives_up_horn = Role(has: [:horn], sheds: [:horn])
const gives_up_hoof = Role(has: [:hoof], sheds: [:hoof])
const trades_horn_for_tail = Role(has: [:horn], grows: [:tail], sheds: [:horn])
const trades_hoof_for_tail = Role(has: [:hoof], grows: [:tail], sheds: [:hoof])

const wings_spread = Rule(Role(has: [:wing]), says_aye)
const horns_say_aye = Rule(Role(has: [:horn], grows: [:wing]), says_aye)
const hooves_say_nay = Rule(Role(has: [:hoof], sheds: [:wing]), says_nay)
const tails_say_aye = Rule(Role(has: [:tail], grows: [:wing]), says_aye)
const tails_say_nay = Rule(Role(has: [:tail], sheds: [:wing]), says_nay)

const horns_overrule_tails =
  Rule(Role(has: [:horn], grows: [:wing]), Role(grows: [:wing], sheds: [:tail]))

const hooves_overrule_tails =
  Rule(Role(has: [:hoof], sheds: [:wing]), Role(lacks: [:hoof], sheds: [:tail, :wing]))

const parties_cancel = Rule(trades_horn_for_tail, gives_up_hoof)

pub fn solution(motion: Motion) -> List<Rule> {
  match motion {
    :rumor => [horns_say_aye]
    :seconder => [Rule(Role(has: [:horn], grows: [:wing]), Role(has: [:horn])), wings_spread]
    :veto => [
      Rule(Role(has: [:hoof]), Role(grows: [:hoof], sheds: [:wing])),
      Rule(says_aye, says_aye),
    ]
    :lone_voice => [
      Rule(Role(has: [:tail], sheds: [:wing]), Role(grows: [:tail], sheds: [:wing])),
      Rule(Role(has: [:horn], grows: [:tail]), Role(has: [:horn])),
      horns_say_aye,
    ]
    :quorum => [
      wings_spread,
      Rule(Role(has: [:horn, :tail], grows: [:wing]), Role(has: [:horn])),
      Rule(Role(has: [:horn], grows: [:tail]), gives_up_horn),
    ]
    :division => [Rule(gives_up_horn, gives_up_hoof), horns_say_aye, hooves_say_nay]
    :majority => [parties_cancel, horns_overrule_tails, tails_say_nay]
    :odd => [Rule(trades_horn_for_tail, gives_up_horn), horns_overrule_tails, tails_say_nay]
    :dead_heat => [
      parties_cancel,
      Rule(Role(has: [:horn], sheds: [:wing]), Role(sheds: [:tail, :wing])),
      hooves_overrule_tails,
      tails_say_aye,
    ]
    :two_thirds => [
      Rule(gives_up_horn, Role(has: [:hoof, :tail], sheds: [:hoof])),
      Rule(gives_up_horn, Role(has: [:hoof], grows: [:tail])),
      hooves_overrule_tails,
      horns_say_aye,
      Rule(Role(has: [:tail], lacks: [:hoof], grows: [:wing]), says_aye),
    ]
    :landslide => [
      Rule(Role(has: [:horn, :tail], sheds: [:tail]), trades_hoof_for_tail),
      parties_cancel,
      Rule(Role(has: [:horn, :tail], grows: [:wing]), Role(has: [:horn], grows: [:wing])),
      Rule(Role(has: [:horn, :tail], grows: [:wing]), Role(grows: [:wing], sheds: [:tail])),
      Rule(Role(has: [:horn], grows: [:tail]), gives_up_horn),
      tails_say_nay,
    ]
    :threes => [
      Rule(Role(has: [:horn], grows: [:hoof], sheds: [:horn]), trades_horn_for_tail),
      Rule(Role(has: [:hoof], grows: [:horn], sheds: [:hoof]), trades_hoof_for_tail),
      parties_cancel,
      Rule(Role(has: [:horn], sheds: [:wing]), Role(grows: [:tail], sheds: [:wing])),
      Rule(Role(has: [:hoof], sheds: [:wing]), Role(grows: [:tail], sheds: [:wing])),
      Rule(Role(lacks: [:tail], grows: [:wing]), Role(grows: [:tail, :wing])),
    ]
  }
}
