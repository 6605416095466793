// Lemmas about what a value's pieces read back as.
part of rewriting

proof fn matches_are_pieces(pieces: [Piece], escaping: Escaping) {
  decreases pieces.size
  claim has_match(read_back(pieces, escaping)) == any piece in pieces { piece.kind is not :plain }

  if pieces.last() is some(last) {
    before = pieces[..pieces.size - 1]
    matches_are_pieces(before, escaping)
  }
}

proof fn plain_pieces_read_back(pieces: [Piece], escaping: Escaping) {
  require escaping.is_absent_from(joined(pieces))
  decreases pieces.size
  claim read_back(pieces, escaping) == marks_of(pieces)

  if pieces.last() is some(last) {
    before = pieces[..pieces.size - 1]
    plain_pieces_read_back(before, escaping)
    escapes.plain_text_decodes_to_itself(escaping, last.written)
  }
}
