// Lemmas that let the scanner work on a part of a stream.
part of scanner

proof fn tokens_have_markers(roster: Roster, text: [u8], from: Int) {
  require from >= 0
  claim every at in from..text.size {
    if roster.token_at(text, at) is not none { appears_at(text[from..], marker, at - from) }
  }
}
