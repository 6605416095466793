// Lemmas for the claims that no name is left or mistaken.
part of marking

// Plain marks at the start come from the start of the text.
proof fn plain_start_is_copied(roster: Roster, text: [u8], start: [u8], context: Context) {
  require has_plain_at(name_marks(roster, text, context), start, 0)
  decreases text.size
  claim start.is_prefix_of(text)

  if not text.is_empty() and not start.is_empty() {
    size = first_size(text)

    if size < start.size {
      plain_start_is_copied(
        roster,
        text[size..],
        start[size..],
        first_step(roster, text, context).2,
      )
    }
  }
}

proof fn no_name_is_left_between_tokens(
  roster: Roster,
  text: [u8],
  name: [u8],
  at: Int,
  context: Context,
) {
  require spelled_by(roster.spellings.items(), name) is some(entry) and not entry.is_whole_word
  decreases text.size
  claim not has_plain_at(name_marks(roster, text, context), name, at)

  if not text.is_empty() and has_plain_at(name_marks(roster, text, context), name, at) {
    (first, size, next) = first_step(roster, text, context)
    if at >= first.size {
      no_name_is_left_between_tokens(roster, text[size..], name, at - first.size, next)
    } else if at == 0 {
      plain_start_is_copied(roster, text, name, context)
      matching.best_match_wins(roster.spellings.items(), text, name.size, matching.Place {
        is_mid_word: context.is_mid_word,
      })
    } else {
      // A name can't start in the middle of a character.
      prove text[at] == name[0] and is_continuation_byte(text, at)
    }
  }
}

proof fn no_name_is_mistaken_between_tokens(roster: Roster, text: [u8], context: Context) {
  decreases text.size
  claim has_true_names(roster.spellings.items(), name_marks(roster, text, context))

  if not text.is_empty() {
    (first, size, next) = first_step(roster, text, context)
    no_name_is_mistaken_between_tokens(roster, text[size..], next)
  }
}
