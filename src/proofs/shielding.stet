// Lemmas that let a shield be worked out only once a name is found, and from part of a stream.
part of shielding

proof fn runs_alike(text: [u8], whole: [u8], at: Int, limit: Int) {
  require is_clean_start(text, whole), 0 <= at, past_run(text, at, limit) < text.size
  decreases limit
  claim past_run(whole, at, limit) == past_run(text, at, limit)

  if limit > 0 and char_at(text, at) is some(char) and may_be_shielded(char) {
    runs_alike(text, whole, at + utf8_width(text[at]), limit - 1)
  }
}

// No more text could change the shield.
spec fn has_settled_shield(roster: Roster, behind: Lookbehind, text: [u8]) -> Bool {
  every whole: Stream {
    if is_clean_start(text, whole.bytes) {
      shield_at_start(roster, behind, whole.bytes) == shield_at_start(roster, behind, text)
    }
  }
}

proof fn shield_settles(roster: Roster, behind: Lookbehind, text: [u8]) {
  spec run = past_run(text, 0, reach)
  claim if run < text.size { has_settled_shield(roster, behind, text) }

  prove every whole: Stream {
    if is_clean_start(text, whole.bytes) and run < text.size {
      shield_at_start(roster, behind, whole.bytes) == shield_at_start(roster, behind, text)
    }
  } by {
    if is_clean_start(text, whole.bytes) and run < text.size {
      runs_alike(text, whole.bytes, 0, reach)
    }
  }
}

// What a search with no shield finds is right, unless the shield covers it.
proof fn first_search_stands(
  found: Match,
  roster: Roster,
  behind: Lookbehind,
  text: [u8],
  is_final: Bool,
  is_mid_word: Bool,
) {
  spec (items, bare) = (roster.spellings.items(), Place { is_mid_word })
  spec shield = shield_at_start(roster, behind, text)
  spec stands = found is :nothing
    or (found is :found(_, size)
      and size > shield
      and (is_final or has_settled_shield(roster, behind, text)))

  require found is :undecided
    or (found.is_right_for(items, text, bare)
      and (is_final or matching.is_settled(items, text, bare)))

  claim if stands { is_right(found, roster, behind, text, is_final, is_mid_word) }

  matching.short_shield_is_ignored(items, text, Place { is_mid_word, shield })
  prove every whole: Stream {
    if stands and not is_final and is_clean_start(text, whole.bytes) {
      unshielded_name(roster, behind, whole.bytes, is_mid_word)
        == unshielded_name(roster, behind, text, is_mid_word)
    }
  } by {
    place = Place { is_mid_word, shield: shield_at_start(roster, behind, whole.bytes) }
    matching.short_shield_is_ignored(items, whole.bytes, place)
  }
}

pub proof fn moves_in_parts(behind: Lookbehind, text: [u8], at: Int, size: Int) {
  require 0 <= at, 0 <= size <= text.size - at
  claim behind.moved(text[..at]).moved(text[at..][..size]) == behind.moved(text[..at + size])
}
