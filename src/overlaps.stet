// Finds a name that begins within another and goes on past it, as Bank of America does in "Deutsche
// Bank of America". Only one that neither starts nor ends inside a word counts.
import ./decoding { read_char }
import ./folding { continues_word, is_blank }
import ./marking
import ./matching
import ./roster { Roster }
import ./scan_state { Rest, State }
import ./shielding { name_at }
import ./spellings { ends_word }

// Moves the state past the name that takes up the text's first `size` bytes. If that depends on
// text that hasn't arrived, it changes nothing and returns false.
pub fn move_past_name(
  roster: Roster,
  text: [u8],
  size: Size,
  is_final: Bool,
  edit state: State,
) -> Bool {
  spec context = (old state).context()
  require size <= text.size
  proved require state.rest is not none
    or (shielding.unshielded_name(roster, state.behind, text, state.is_mid_word)?.1 == size
      and (is_final or marking.has_settled_name(roster, text, context)))
  claim if is_final { result }
  claim if result {
    state.context() == marking.after_name(roster, text, size, context)
      and (is_final or marking.has_settled_overlap(roster, text, size, size, context))
  } else {
    identical(state, old state)
  }

  var rest: Rest? = none, is_mid_word = state.is_mid_word
  for at in 0..size {
    invariant is_mid_word == matching.is_mid_word_at(text, at, state.is_mid_word)
    invariant State { ..state, rest }.context().rest
      == marking.overlap(roster, text, at, size, context)
    invariant is_final or marking.has_settled_overlap(roster, text, at, size, context)

    proof marking.overlap_settles(roster, text, at, size, context)
    (char, _) = read_char(text, at) else continue
    follows_letter = is_mid_word
    is_mid_word = continues_word(char, follows_letter)
    if follows_letter and is_mid_word { continue }
    if at == 0 and state.rest is none { continue }  // That search found this very name.
    found = name_at(roster, state.behind, text[..at], text[at..], is_final, follows_letter)
    match found {
      :nothing => {}
      :undecided => return false
      :found(owner, other_size) => {
        beyond = at + other_size - size
        if beyond <= (rest?.size else 0) { continue }
        is_word_end = ends_word(text[at..], other_size, is_final) else return false
        if is_word_end { rest = Rest { owner, size: beyond } }
      }
    }
  }

  state.behind.move_past(text[..size])
  state.is_mid_word = is_mid_word and rest is not none
  state.rest = rest
  true
}

// The size of the whitespace and the invisible characters at the start.
pub fn blank_size(text: [u8]) -> Size {
  claim result == matching.blank_size(text)

  var at: Size = 0
  while read_char(text, at) is some((char, size)) and is_blank(char) {
    invariant at <= text.size and at + matching.blank_size(text[at..]) == matching.blank_size(text)

    at += size
  }

  at
}
