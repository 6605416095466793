// Finds a name that begins within another and goes on past it, as Bank of America does in "Deutsche
// Bank of America". Only one that neither starts nor ends inside a word counts.
import ./decoding { Stream, is_clean_start, read_char }
import ./folding { continues_word, is_invisible }
import ./marking { Context }
import ./matching
import ./roster { CustomerId, Roster }
import ./shielding { Lookbehind }
import ./spellings { ends_word }

// The part of a name that's left after the name which it overlaps.
pub data Rest { owner: CustomerId, size: Size }

// What a scan has to know about the text before it.
pub data State { is_mid_word: Bool = false, rest: Rest? = none }

pub spec fn State.context(self, behind: Lookbehind) -> Context {
  Context {
    behind,
    is_mid_word: @is_mid_word,
    rest: @rest.map(rest => (rest.owner, Int(rest.size))),
  }
}

// The state after the name that takes up the text's first `size` bytes. It's none if that depends
// on text that hasn't arrived.
pub fn after_name(
  roster: Roster,
  behind: Lookbehind,
  text: [u8],
  size: Size,
  is_final: Bool,
  state: State,
) -> State? {
  var rest: Rest? = none, is_mid_word = state.is_mid_word
  for at in 0..size {
    (char, _) = read_char(text, at) else continue
    follows_letter = is_mid_word
    is_mid_word = continues_word(char, follows_letter)
    if follows_letter and is_mid_word { continue }
    if at == 0 and state.rest is none { continue }  // That search found this very name.
    match shielding.name_at(roster, behind, text, at, is_final, follows_letter) {
      :nothing => {}
      :undecided => return none
      :found(owner, other_size) => {
        beyond = at + other_size - size
        if beyond > (rest?.size else 0) and try ends_word(text[at..], other_size, is_final) {
          rest = Rest { owner, size: beyond }
        }
      }
    }
  }

  State { is_mid_word: is_mid_word and rest is not none, rest }
}

// The size of the whitespace and the invisible characters at the start.
pub fn blank_size(text: [u8]) -> Size {
  claim result == matching.blank_size(text)

  var at: Size = 0
  while read_char(text, at) is some((char, size)) and (char.is_space() or is_invisible(char)) {
    at += size
  }

  at
}
