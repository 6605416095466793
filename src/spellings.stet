// The names and aliases to look for, in a trie of folded characters.
import unicode
import ./decoding { Stream, decoded, is_clean_start, read_char }
import ./folding {
  Tail, continues_word, exact_form, fold, folded, folded_text, is_blank, is_invisible, key_of,
  parts_of,
}
import ./matching {
  Place, best_size, has_short_runs, name_at_start, owner_of_first, spelled_by, splits_word,
}
import ./roster { CustomerId }
import ./trie { Entry, Form, Item, NodeId, Trie, root }

// The longest run of whitespace in a name, or of invisible characters and accents. Without a bound,
// a stream of those after half a name would have to be held back forever.
const max_run = 1000

pub type Spellings { trie: Trie }
  // No two customers share a spelling, though theirs may differ only by accents.
  claim every item in @trie.items {
    every other in @trie.items {
      item.key != other.key
        or item.form.exact != other.form.exact
        or item.form.entry.owner == other.form.entry.owner
    }
  }

// The folded spellings, and whose they are.
pub spec fn Spellings.items(self) -> [Item] { @trie.items }

// Leaves out a spelling's invisible characters, and the whitespace around it.
pub fn cleaned(spelling: Str) -> Text { unicode.trim(folding.visible_part(spelling)) }

// A spelling is also listed in the normal forms, which may move a Greek iota subscript. That folds
// to a letter, so its place matters.
pub spec fn items_for(spelling: Str, entry: Entry) -> [Item] {
  opaque

  claim not result.is_empty() and every item in result { item.form.entry == entry }

  trimmed = cleaned(spelling)
  item = item_for(trimmed, entry)
  if trimmed.is_ascii() { return [item] }
  [item, item_for(unicode.nfc(trimmed), entry), item_for(unicode.nfd(trimmed), entry)]
}

spec fn item_for(spelling: Str, entry: Entry) -> Item {
  Item { key: folded_text(spelling), form: Form { exact: exact_form(spelling), entry } }
}

pub type Refusal = blank | taken(owner: CustomerId)

pub type Match =
  | found(owner: CustomerId, size: Size)
  | nothing
  | undecided  // It depends on text that hasn't arrived.

pub fn Spellings.new() -> Spellings {
  claim result.items().is_empty()

  Spellings { trie: Trie.new() }
}

// With `is_whole_word`, it doesn't match next to a letter, as Intel would in "intellectual".
pub fn Spellings.add(edit self, spelling: Str, owner: CustomerId, is_whole_word: Bool = false) {
  claim if succeeds {
    @items() == (old self).items() + items_for(spelling, Entry { owner, is_whole_word })
  }

  trimmed = cleaned(spelling)
  if trimmed.is_empty() { fail Refusal.blank }
  @insert(trimmed, owner, is_whole_word)
  if trimmed.is_ascii() { return }
  @insert(unicode.nfc(trimmed), owner, is_whole_word)
  @insert(unicode.nfd(trimmed), owner, is_whole_word)
}

fn Spellings.insert(edit self, spelling: Str, owner: CustomerId, is_whole_word: Bool) {
  claim if succeeds {
    @items() == (old self).items() + [item_for(spelling, Entry { owner, is_whole_word })]
  }

  (key, exact) = (key_of(spelling), exact_form(spelling))
  for other in @trie.get(key) {
    if other.exact == exact and other.entry.owner != owner { fail Refusal.taken(other.entry.owner) }
  }

  @trie.put(key, Form { exact, entry: Entry { owner, is_whole_word } })
}

// Returns the node that one more character of the text leads to.
inline fn Spellings.follow(self, from: NodeId, char: Char) -> NodeId? {
  proved require from < @trie.paths.size
  claim match result {
    some(node) => @trie.is_at(node, @trie.paths[from] + folding.folded_char(char))
    none => @trie.has_no_key_from(@trie.paths[from] + folding.folded_char(char))
  }

  parts = parts_of(char) else return @trie.child(from, fold(char))
  @trie.descendant(from, parts)
}

// The entry of the spelling that's written this way, whose characters have led to `node`.
fn Spellings.entry_of(self, written: [u8], node: NodeId, has_diacritics: Bool) -> Entry? {
  proved require @trie.is_at(node, folded(decoded(written) else []))
    and has_diacritics == @trie.paths[node].has(folding.any_diacritic)
  claim result == matching.chosen(trie.lookup(@items(), folded_text(written)), written)

  if not has_diacritics { return choose(@trie.forms_at(node), written) }
  list = try @trie.child(node, folding.before_diacritics)
  choose(@trie.forms_at(try @trie.descendant(list, folding.diacritics_in(written))), written)
}

// Accents only count if it takes them to tell two customers apart.
fn choose(forms: [Form], written: [u8]) -> Entry? {
  claim result == matching.chosen(forms, written)

  first = try forms.first()
  if forms.all(form => form.entry.owner == first.entry.owner) { return first.entry }
  exact = exact_form(written)
  forms.first_where(form => form.exact == exact)?.entry
}

fn skip_invisible(text: [u8], from: Size) -> Size {
  claim result == matching.past_invisible(text, from, max_run)

  var at = from
  for _ in 0..max_run {
    (char, size) = read_char(text, at) else break
    if not is_invisible(char) { break }
    at += size
  }

  at
}

fn is_letter_at(text: [u8], at: Size, is_mid_word: Bool) -> Bool {
  claim result == matching.has_letter_at(text, at, is_mid_word)

  read_char(text, at) is some((char, _)) and continues_word(char, is_mid_word)
}

// Whether the name in the text's first `size` bytes stops short of splitting a word. It's none if
// that depends on text that hasn't arrived.
pub fn ends_word(text: [u8], size: Size, is_final: Bool) -> Bool? {
  claim if result is some(ends) { ends != splits_word(text, size) }
  claim if result is not none and not is_final {
    every whole: Stream {
      if is_clean_start(text, whole.bytes) {
        splits_word(whole.bytes, size) == splits_word(text, size)
      }
    }
  }

  claim if is_final { result is not none }

  name = text[..size].utf8() else panic("a name is whole characters")
  chars = name.char_list()
  prove decoded(text[..size]) == chars by { decoding.text_decodes(name) }
  var ends_in_letter = false
  for at, char in chars {
    invariant ends_in_letter == matching.last_is_letter(chars[..at])

    ends_in_letter = continues_word(char, ends_in_letter)
  }

  if not ends_in_letter { return true }

  next = skip_invisible(text, size)
  if next == text.size and not is_final { return none }
  proof if not is_final { matching.next_char_settles(text, size) }
  not is_letter_at(text, next, true)
}

// Whether the match is the one that the rules pick for this text.
pub spec fn Match.is_right_for(self, items: [Item], text: [u8], place: Place) -> Bool {
  match self {
    :found(owner, size) =>
      name_at_start(items, text, place) is some(name) and name.0 == owner and name.1 == size
    :nothing => name_at_start(items, text, place) is none
    :undecided => false
  }
}

// Finds the longest spelling at the start of the text that doesn't end inside a word, or else the
// longest that does. `is_final` says that the text ends here, and otherwise it mustn't stop in the
// middle of a character. A match has to be longer than `shield`.
pub inline fn Spellings.longest_at_start(
  self,
  text: [u8],
  is_final: Bool,
  is_mid_word: Bool = false,
  shield: Size = 0,
) -> Match {
  spec place = Place { is_mid_word, shield }
  claim if result is :found(_, size) { 0 < size <= text.size }
  claim if is_final { result is not :undecided }
  claim result is :undecided or result.is_right_for(@items(), text, place)
  claim is_final or result is :undecided or matching.is_settled(@items(), text, place)

  var best = Match.nothing, best_ends_word = false
  var node = root, at: Size = 0, tail = Tail {}
  var has_diacritics = false, ends_in_letter = false
  spec items = @items()
  spec var chars: List<Char> = []
  while @trie.has_children(node) or tail.is_letter {
    spec size_so_far = best_size(items, text, at, place)

    invariant at <= text.size and decoded(text[..at]) == chars
    invariant @trie.is_at(node, folded(chars))
      and tail.is_of(chars)
      and has_short_runs(chars)
      and has_diacritics == folded(chars).has(folding.any_diacritic)
      and ends_in_letter == matching.last_is_letter(chars)
    invariant match best {
      :found(owner, size) =>
        size == size_so_far and owner_of_first(items, text, size, place) == owner
      :nothing => size_so_far == 0
      :undecided => false
    }

    invariant best_ends_word == (size_so_far > 0 and not splits_word(text, size_so_far))
    invariant is_final or matching.is_decided(items, text, at, place)
    invariant at == 0 or not is_blank(chars[0])

    if at == text.size and not is_final { return :undecided }
    (char, size) = read_char(text, at) else break
    proof folding.folds_one_more(chars, char)
    if at == 0 and is_blank(char) { break }
    if not tail.skips(char) {
      node = @follow(node, char) else break
      has_diacritics = has_diacritics or folding.has_diacritic(char)
    }

    tail = tail.after(char)
    if tail.gap > max_run or tail.run > max_run { break }
    proof decoding.decodes_next_char(text, at)
    proof matching.best_is_kept_inside_char(items, text, at, place)
    at += size
    ends_in_letter = continues_word(char, ends_in_letter)
    spec chars = chars + [char]
    if is_blank(char) { continue }
    prove matching.key_written_as(text[..at]) == folded_text(text[..at])
    Entry { owner, is_whole_word } = @entry_of(text[..at], node, has_diacritics) else continue
    if at <= shield or (is_whole_word and is_mid_word) { continue }

    // The next visible character is waited for if it could rule this match out, and also after
    // invisible ones, which is simpler.
    next = skip_invisible(text, at)
    must_see_next = is_whole_word or (ends_in_letter and best_ends_word) or next > at
    if must_see_next and next == text.size and not is_final { return :undecided }

    precedes_letter = is_letter_at(text, next, ends_in_letter)
    if is_whole_word and precedes_letter { continue }
    ends_word = not (ends_in_letter and precedes_letter)
    prove ends_word == not splits_word(text, at)
    if ends_word or not best_ends_word { (best, best_ends_word) = (:found(owner, at), ends_word) }
  }

  proof matching.best_is_kept_after_dead_end(items, text, at, place)
  proof if not is_final { matching.dead_end_settles(items, text, at, place) }
  best
}

// The customer whose name or alias the whole text is.
pub fn Spellings.owner_of(self, text: [u8]) -> CustomerId? {
  claim result == spelled_by(@items(), text)?.owner

  proof if spelled_by(@items(), text) is not none {
    matching.best_match_wins(@items(), text, text.size, Place { is_mid_word: false })
  }

  :found(owner, size) = @longest_at_start(text, is_final: true) else return none
  if size == text.size { owner } else { none }
}
