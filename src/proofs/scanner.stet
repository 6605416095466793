// Lemmas that let the scanner work on a part of a stream.
part of scanner

proof fn tokens_have_markers(roster: Roster, text: [u8], from: Int) {
  require from >= 0
  claim every at in from..text.size {
    if roster.token_at(text, at) is not none { appears_at(text[from..], marker, at - from) }
  }
}

spec fn progress(
  text: [u8],
  first_context: Context,
  pieces: [Piece],
  at: Int,
  context: Context,
) -> Progress {
  Progress { text, first_context, marks: marks_of(pieces), at, context }
}

spec fn context_after(state: State, plain: [u8]) -> Context {
  Context { ..state.context(), behind: state.behind.moved(plain) }
}
