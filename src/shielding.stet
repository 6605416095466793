// In what a command prints, text that's wholly within a bad token's marker word or a customer's
// digits is shielded, and isn't a name. Its reader knows what was there, so replacing it would give
// the name away.
import ./bad_tokens { is_alphanumeric, known_part_size }
import ./decoding { Stream, char_at, is_clean_start, read_char }
import ./folding { is_invisible }
import ./matching { Place, name_at_start }
import ./roster { CustomerId, Roster }
import ./sources { Source }
import ./spellings { Match }
import ./tokens { digit_count }

part proofs/shielding

// How many bytes back and characters ahead it looks. That leaves room for invisible characters all
// through a token.
const reach = 256

// The text just before a place. None is kept of the input, where nothing is shielded.
pub type Lookbehind { pub readonly source: Source, bytes: List<u8> = [] }

pub fn Lookbehind.new(source: Source) -> Lookbehind { Lookbehind { source } }

spec fn last_bytes(text: [u8]) -> [u8] { text[max(text.size - reach, 0)..] }

pub spec fn Lookbehind.moved(self, passed: [u8]) -> Lookbehind {
  if @source is :input or passed.is_empty() { return self }
  Lookbehind { source: @source, bytes: last_bytes(@bytes + passed) }
}

pub fn Lookbehind.move_past(edit self, passed: [u8]) {
  claim self == (old self).moved(passed)

  if @source is :input or passed.is_empty() { return }
  newer = passed.last_items(reach)
  @bytes.remove_range(0, max(@bytes.size + newer.size - reach, 0))
  @bytes.extend(newer)
}

fn may_be_shielded(char: Char) -> Bool {
  char.lower_ascii() is '0'..='9' | 's' | 't' | 'a' | 'n' | 'd' | 'i' or is_invisible(char)
}

// Where the run of such characters at `at` ends, or else its first `limit`.
spec fn past_run(text: [u8], at: Int, limit: Int) -> Int {
  decreases limit
  claim at <= result <= at + 4 * max(limit, 0) and (at > text.size or result <= text.size)

  if limit > 0 and char_at(text, at) is some(char) and may_be_shielded(char) {
    past_run(text, at + utf8_width(text[at]), limit - 1)
  } else {
    at
  }
}

fn run_size(text: [u8]) -> Size {
  claim result == past_run(text, 0, reach)

  var at: Size = 0
  for count in 0..reach {
    invariant at <= text.size and past_run(text, at, reach - count) == past_run(text, 0, reach)

    (char, size) = read_char(text, at) else break
    if not may_be_shielded(char) { break }
    at += size
  }

  at
}

// How many bytes at the start of the text are shielded.
pub spec fn shield_at_start(roster: Roster, behind: Lookbehind, text: [u8]) -> Int {
  if behind.source is :input { return 0 }
  run = past_run(text, 0, reach)
  min(shield_of_run(roster, behind.bytes, text[..run], text.get(run)), run)
}

spec fn shield_of_run(roster: Roster, before: [u8], run: [u8], next: u8?) -> Int {
  opaque

  // Only a proof's text can be longer.
  if before.size > Size.max_items() or run.size > Size.max_items() { return 0 }
  shielded_size(roster, before, run, next) else 0
}

// How far a bad token's marker word or a customer's digits reach from the start of `run`, if that's
// within either. The run has only characters that may be shielded, and `next` is the byte after it.
fn shielded_size(roster: Roster, before: [u8], run: [u8], next: u8?) -> Size? {
  word = last_word(before)
  text = concat([word, run, [next else ' ']])
  end = known_parts_end(roster, text, word.size)
  if end > word.size { end - word.size } else { none }
}

// The word that the text ends in, with the ASCII character that sets it off.
fn last_word(text: [u8]) -> [u8] {
  last_break = text.find_last_where(byte => byte < 0x80 and not is_alphanumeric(byte))
  text[last_break else 0..]
}

// Where the marker words and the customers' digits that `at` is within end, or else `at` itself.
fn known_parts_end(roster: Roster, text: [u8], at: Size) -> Int {
  VisibleChars { first_bytes, places } = visible_chars(text)
  here = places.partition_point(place => place < at)
  var end: Int = at
  for start in max(here - digit_count + 1, 0)..min(here + 1, places.size) {
    (written, previous) = (text[places[start]..], text.get(places[start] - 1) else ' ')
    size = known_part_size(roster, first_bytes[start..], written, previous) else continue
    end = max(end, places[start + size - 1] + 1)
  }

  end
}

// The first byte of each character that isn't invisible, and where that is in its text.
data VisibleChars { first_bytes: List<u8>, places: List<Size> }

fn visible_chars(text: [u8]) -> VisibleChars {
  var first_bytes = List<u8>(), places = List<Size>(), at: Size = 0
  while at < text.size {
    char = read_char(text, at)
    if not (char is some((found, _)) and is_invisible(found)) {
      first_bytes.push(text[at])
      places.push(at)
    }

    at += char?.1 else 1
  }

  VisibleChars { first_bytes, places }
}

// Wherever the name stands, it isn't wholly shielded.
pub spec fn is_never_shielded(roster: Roster, name: [u8]) -> Bool {
  every behind: Lookbehind {
    every text: Stream {
      if name.is_prefix_of(text.bytes) { shield_at_start(roster, behind, text.bytes) < name.size }
    }
  }
}

// The owner and the size of the best name at the start that isn't shielded.
pub spec fn unshielded_name(
  roster: Roster,
  behind: Lookbehind,
  text: [u8],
  is_mid_word: Bool,
) -> (CustomerId, Int)? {
  claim if result is some((_, size)) { 0 < size <= text.size }

  place = Place { is_mid_word, shield: shield_at_start(roster, behind, text) }
  name_at_start(roster.spellings.items(), text, place)
}

// The match is that name, and unless the text ends here, no more of it could change that.
pub spec fn is_right(
  found: Match,
  roster: Roster,
  behind: Lookbehind,
  text: [u8],
  is_final: Bool,
  is_mid_word: Bool,
) -> Bool {
  opaque
  name = unshielded_name(roster, behind, text, is_mid_word)
  (match found {
    :found(owner, size) => name is some(it) and it.0 == owner and it.1 == size
    :nothing => name is none
    :undecided => false
  })
    and (is_final or every whole: Stream {
      if is_clean_start(text, whole.bytes) {
        unshielded_name(roster, behind, whole.bytes, is_mid_word) == name
      }
    })
}

// Finds that name at the start of the text. `passed` is what lies between `behind` and there.
pub inline fn name_at(
  roster: Roster,
  behind: Lookbehind,
  passed: [u8],
  text: [u8],
  is_final: Bool,
  is_mid_word: Bool,
) -> Match {
  spec here = behind.moved(passed)
  claim if result is :found(_, size) { 0 < size <= text.size }
  claim if is_final { result is not :undecided }
  claim result is :undecided or is_right(result, roster, here, text, is_final, is_mid_word)

  found = roster.spellings.longest_at_start(text, is_final, is_mid_word)
  proof first_search_stands(found, roster, here, text, is_final, is_mid_word)
  :found(_, size) = found else return found
  if behind.source is :input { return found }

  // Few names could be shielded, so that's only looked into once one is found.
  run = run_size(text)
  proof shield_settles(roster, here, text)
  if size > run { return found }
  if run == text.size and not is_final { return :undecided }
  var before = copy behind
  before.move_past(passed)
  shield = min(shielded_size(roster, before.bytes, text[..run], text.get(run)) else 0, run)
  prove shield == shield_at_start(roster, here, text)
  if size > shield { found } else { name_past(roster, text, is_final, is_mid_word, shield) }
}

// This keeps a second copy of the search out of the callers' loops.
fn name_past(roster: Roster, text: [u8], is_final: Bool, is_mid_word: Bool, shield: Size) -> Match {
  roster.spellings.longest_at_start(text, is_final, is_mid_word, shield)
}
