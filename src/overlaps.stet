// Finds a name that begins within another and goes on past it, as Bank of America does in "Deutsche
// Bank of America". Only one that neither starts nor ends inside a word counts.
import ./decoding { read_char }
import ./folding { continues_word, is_blank }
import ./marking { Context }
import ./matching
import ./roster { CustomerId, Roster }
import ./shielding { Lookbehind }
import ./spellings { ends_word }

type RestSize = Size where it > 0

// The part of a name that's left after the name which it overlaps.
pub data Rest { owner: CustomerId, size: RestSize }

// What a scan has to know about the text before it.
pub data State { is_mid_word: Bool = false, rest: Rest? = none }

pub spec fn State.context(self, behind: Lookbehind) -> Context {
  Context {
    behind,
    is_mid_word: @is_mid_word,
    rest: @rest.map(rest => (rest.owner, Int(rest.size))),
  }
}

// The state after the name that takes up the text's first `size` bytes. It's none if that depends
// on text that hasn't arrived.
pub fn after_name(
  roster: Roster,
  behind: Lookbehind,
  text: [u8],
  size: Size,
  is_final: Bool,
  state: State,
) -> State? {
  spec context = state.context(behind)
  require size <= text.size
  proved require state.rest is not none
    or (shielding.unshielded_name(roster, behind, text, state.is_mid_word)?.1 == size
      and (is_final or marking.has_settled_name(roster, text, context)))
  claim if is_final { result is not none }
  claim if result is some(next) {
    next.context(behind.moved(text[..size])) == marking.after_name(roster, text, size, context)
      and (is_final or marking.has_settled_overlap(roster, text, size, size, context))
  }

  var rest: Rest? = none, is_mid_word = state.is_mid_word
  for at in 0..size {
    invariant is_mid_word == matching.is_mid_word_at(text, at, state.is_mid_word)
    invariant State { rest }.context(behind).rest
      == marking.overlap(roster, text, at, size, context)
    invariant is_final or marking.has_settled_overlap(roster, text, at, size, context)

    proof marking.overlap_settles(roster, text, at, size, context)
    (char, _) = read_char(text, at) else continue
    follows_letter = is_mid_word
    is_mid_word = continues_word(char, follows_letter)
    if follows_letter and is_mid_word { continue }
    if at == 0 and state.rest is none { continue }  // That search found this very name.
    match shielding.name_at(roster, behind, text, at, is_final, follows_letter) {
      :nothing => {}
      :undecided => return none
      :found(owner, other_size) => {
        beyond = at + other_size - size
        if beyond > (rest?.size else 0) and try ends_word(text[at..], other_size, is_final) {
          rest = Rest { owner, size: beyond }
        }
      }
    }
  }

  State { is_mid_word: is_mid_word and rest is not none, rest }
}

// The size of the whitespace and the invisible characters at the start.
pub fn blank_size(text: [u8]) -> Size {
  claim result == matching.blank_size(text)

  var at: Size = 0
  while read_char(text, at) is some((char, size)) and is_blank(char) {
    invariant at <= text.size and at + matching.blank_size(text[at..]) == matching.blank_size(text)

    at += size
  }

  at
}
