// Lemmas about decoding a value in parts.
part of escapes

// The position isn't inside an escape.
pub spec fn Escaping.is_cut_at(self, written: [u8], at: Int) -> Bool {
  decreases written.size
  claim if result { 0 <= at <= written.size }

  if at <= 0 or written.is_empty() { return at == 0 }
  size = @first_unit(written).1
  @is_cut_at(written[size..], at - size)
}

pub proof fn plain_text_decodes_to_itself(escaping: Escaping, written: [u8]) {
  decreases written.size
  claim if escaping.is_absent_from(written) { escaping.decoded(written) == written }

  if not written.is_empty() { plain_text_decodes_to_itself(escaping, written[1..]) }
}

pub proof fn decodes_in_parts(escaping: Escaping, written: [u8], at: Int) {
  require escaping.is_cut_at(written, at)
  decreases written.size
  claim escaping.decoded(written)
    == escaping.decoded(written[..at]) + escaping.decoded(written[at..])

  if at > 0 {
    size = escaping.first_unit(written).1
    decodes_in_parts(escaping, written[size..], at - size)
  }
}

proof fn cuts_after_next_unit(escaping: Escaping, written: [u8], at: Int) {
  require escaping.is_cut_at(written, at), at < written.size
  decreases written.size

  spec next = escaping.first_unit(written[at..])
  claim escaping.is_cut_at(written, at + next.1)
  claim escaping.decoded(written[..at + next.1]).size
    == escaping.decoded(written[..at]).size + next.0.size

  size = escaping.first_unit(written).1
  if at > 0 { cuts_after_next_unit(escaping, written[size..], at - size) }
  decodes_in_parts(escaping, written, at)
  decodes_in_parts(escaping, written, at + next.1)
}
