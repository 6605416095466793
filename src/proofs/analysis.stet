// Lemmas that tie what the analysis is sent to what was read.
part of analysis

// What was sent and what the scanner owes add up to the masked input.
spec fn is_in_step(roster: Roster, scanner: Scanner, input: [u8], sent: [u8]) -> Bool {
  opaque
  every rest: Stream {
    masked_text(roster, input + rest.bytes)
      == sent + masked(roster, scanner.owes(roster, rest.bytes))
  }
}

proof fn stays_in_step(
  roster: Roster,
  before: Scanner,
  after: Scanner,
  input: [u8],
  sent: [u8],
  chunk: [u8],
  given: [Mark],
) {
  require is_in_step(roster, before, input, sent)
  require every rest: Stream {
    before.owes(roster, chunk + rest.bytes) == given + after.owes(roster, rest.bytes)
  }

  claim is_in_step(roster, after, input + chunk, sent + masked(roster, given))
  claim is_safe_to_send(roster, input + chunk, sent + masked(roster, given))
}

proof fn ends_in_step(roster: Roster, scanner: Scanner, input: [u8], sent: [u8]) {
  require is_in_step(roster, scanner, input, sent)
  claim masked_text(roster, input) == sent + masked(roster, scanner.owes(roster, []))
}
