// A creature has no memory, so its limbs are all that there is to know about it.

// A wing is a vote for aye, and having none is a vote for nay.
pub type Limb = horn | hoof | tail | wing

pub data Body { horn: Bool = false, hoof: Bool = false, tail: Bool = false, wing: Bool = false }

// The two bodies at a meeting. Chance decides which of them is first.
pub data Pair { first: Body, second: Body }

pub const body_types = 16

pub type BodyNumber = Int where 0 <= it < body_types

pub const plain = Body {}
pub const horned = Body { horn: true }
pub const hoofed = Body { hoof: true }

pub fn Body.has(self, limb: Limb) -> Bool {
  match limb {
    :horn => @horn
    :hoof => @hoof
    :tail => @tail
    :wing => @wing
  }
}

// The wingless bodies come first, so that a chart in this order keeps each side of the vote
// together.
pub fn Body.number(self) -> BodyNumber {
  claim Body.numbered(result) == self

  Int(@horn) + 2 * Int(@hoof) + 4 * Int(@tail) + 8 * Int(@wing)
}

pub fn Body.numbered(number: BodyNumber) -> Body {
  Body { horn: number % 2 >= 1, hoof: number % 4 >= 2, tail: number % 8 >= 4, wing: number >= 8 }
}

pub fn Pair.swapped(self) -> Pair { Pair { first: @second, second: @first } }
