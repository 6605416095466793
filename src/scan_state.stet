// All that a scan has to know about the text before a place.
import ./marking { Context }
import ./roster { CustomerId }
import ./shielding { Lookbehind }
import ./sources { Source }

type RestSize = Size where it > 0

// The part of a name that's left after the name which it overlaps.
pub data Rest { owner: CustomerId, size: RestSize }

pub data State { behind: Lookbehind, is_mid_word: Bool = false, rest: Rest? = none }

pub spec fn State.context(self) -> Context {
  Context {
    behind: @behind,
    is_mid_word: @is_mid_word,
    rest: @rest.map(rest => (rest.owner, Int(rest.size))),
  }
}

// At the start of a stream, and after a token.
pub fn State.new(source: Source) -> State { State { behind: Lookbehind.new(source) } }
