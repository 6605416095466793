// The names and aliases to look for, in a trie of folded characters.
import unicode
import ./folding { fold, folded_text, key_of, parts_of }
import ./roster { CustomerId }
import ./trie { Entry, Item, NodeId, Trie, root }

// The most whitespace characters that can stand for one space in a name. Without a bound, a stream
// of blanks after half a name would have to be held back forever.
const max_gap = 1000

pub type Spellings { trie: Trie }
  // No two customers share a spelling.
  claim every item in @trie.items {
    every other in @trie.items {
      item.key != other.key or item.entry.owner == other.entry.owner
    }
  }

// The folded spellings, and whose they are.
pub spec fn Spellings.items(self) -> [Item] { @trie.items }

// The three differ only if a letter has several accents, which they may put in different orders.
pub spec fn items_for(spelling: Str, entry: Entry) -> [Item] {
  trimmed = unicode.trim(spelling)
  [
    Item { key: folded_text(trimmed), entry },
    Item { key: folded_text(unicode.nfc(trimmed)), entry },
    Item { key: folded_text(unicode.nfd(trimmed)), entry },
  ]
}

pub type Refusal = blank | taken(owner: CustomerId)

pub type Match =
  | found(owner: CustomerId, end: Size)
  | nothing
  | undecided  // It depends on text that hasn't arrived.

pub fn Spellings.new() -> Spellings {
  claim result.items().is_empty()

  Spellings { trie: Trie.new() }
}

// Only letters that have a case count, since Chinese and Japanese put no spaces around a name.
pub fn continues_word(char: Char) -> Bool {
  if Int(char) < 0x80 {
    u8(Int(char)).is_letter()
  } else {
    unicode.is_lower(char) or unicode.is_upper(char)
  }
}

// With `is_whole_word`, it doesn't match next to a letter, as Intel would in "intellectual".
pub fn Spellings.add(edit self, spelling: Str, owner: CustomerId, is_whole_word: Bool = false) {
  claim if succeeds {
    @items() == (old self).items() + items_for(spelling, Entry { owner, is_whole_word })
  }

  trimmed = unicode.trim(spelling)
  if trimmed.is_empty() { fail Refusal.blank }
  @insert(trimmed, owner, is_whole_word)
  @insert(unicode.nfc(trimmed), owner, is_whole_word)
  @insert(unicode.nfd(trimmed), owner, is_whole_word)
}

fn Spellings.insert(edit self, spelling: Str, owner: CustomerId, is_whole_word: Bool) {
  claim if succeeds {
    @items()
      == (old self).items()
        + [Item { key: folded_text(spelling), entry: Entry { owner, is_whole_word } }]
  }

  key = key_of(spelling)
  if @trie.get(key) is some(other) and other.owner != owner { fail Refusal.taken(other.owner) }
  @trie.put(key, Entry { owner, is_whole_word })
}

// Returns the node that one more character of the text leads to.
fn Spellings.follow(self, from: NodeId, char: Char) -> NodeId? {
  proved require from < @trie.paths.size
  claim if result is some(node) { node < @trie.paths.size }

  parts = parts_of(char) else return @trie.child(from, fold(char))
  @trie.descendant(from, parts)
}

// Finds the longest spelling that begins at `start` and doesn't end inside a word, or else the
// longest that does. `is_final` says that the text ends here, and otherwise it mustn't stop in the
// middle of a character.
pub fn Spellings.longest_at(
  self,
  text: [u8],
  start: Size,
  is_final: Bool,
  is_mid_word: Bool = false,
) -> Match {
  claim if result is :found(_, end) { start < end <= text.size }
  claim if is_final { result is not :undecided }

  var longest = Match.nothing, longest_inside_word = Match.nothing
  var node: NodeId = root, at = start, gap = 0
  while @trie.has_children(node) {
    if at == text.size and not is_final { return :undecided }
    (char, size) = text.decode_char(at) else break
    at += size
    gap = if char.is_space() { gap + 1 } else { 0 }
    if gap > max_gap { break }
    if gap > 1 { continue }
    node = @follow(node, char) else break
    Entry { owner, is_whole_word } = @trie.entry_at(node) else continue
    if is_whole_word and is_mid_word { continue }

    // The next character is only waited for if it could rule this match out.
    ends_in_letter = continues_word(char)
    depends_on_next = is_whole_word or (ends_in_letter and longest is not :nothing)
    if depends_on_next and at == text.size and not is_final { return :undecided }

    precedes_letter = text.decode_char(at) is some((next, _)) and continues_word(next)
    if is_whole_word and precedes_letter { continue }
    if ends_in_letter and precedes_letter {
      longest_inside_word = :found(owner, at)
    } else {
      longest = :found(owner, at)
    }
  }

  if longest is :nothing { longest_inside_word } else { longest }
}
