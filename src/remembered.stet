// The latest correction that one session's caller gave for each word.
import ./learned
import ./lexicon
import ./suggest { Source }

const max_words = 10_000

// The longest way to spell a word that's short enough to be added. With its accents taken apart,
// such a word has at most two characters for each byte, and each may be spelled in four bytes and a
// soft hyphen. Making the key of a 4 MiB word would hold up the other sessions.
const max_spelling_size = lexicon.max_word_size * 2 * (4 + 2)

// What the answer at `offset` in the document did to an entry. `earlier` is none if it added it.
data Change { offset: u32, entry: u16, earlier: Source? }

pub type Remembered {
  latest: Map<Text, Source> = Map(),  // by the word's key, oldest first
  changes: List<Change> = [],         // those made in this review, oldest first
}
  claim @latest.size <= 10_000

pub fn Remembered.new() -> Remembered { Remembered {} }

// Whether every answer that has changed it in this review was for a word before `offset`.
spec fn Remembered.is_before(self, offset: Size) -> Bool {
  every change in @changes { change.offset < offset }
}

spec fn Remembered.equals(self, other: Remembered) -> Bool {
  @latest.entry_list() == other.latest.entry_list() and @changes == other.changes
}

// Whether `earlier` is what was remembered just before the latest answer, which was at `offset`.
spec fn Remembered.follows(self, earlier: Remembered, offset: Size) -> Bool {
  change = @changes.last() else return @equals(earlier)
  if change.offset != offset { return @equals(earlier) }
  (entries, earlier_entries) = (@latest.entry_list(), earlier.latest.entry_list())
  earlier.changes == @changes[..@changes.size - 1] and match change.earlier {
    some(source) => change.entry < entries.size
      and earlier_entries == entries.with_item_at(change.entry, MapEntry {
        key: entries[change.entry].key,
        value: source,
      })
    none => change.entry == entries.size - 1 and earlier_entries == entries[..change.entry]
  }
}

pub fn Remembered.get(self, word: Str) -> Source? {
  if @latest.is_empty() or word.size > max_spelling_size { return none }
  @latest.get(learned.key_of(word))
}

// Remembers how the word at `offset` was corrected, if it has a place or there's room for it.
pub fn Remembered.put(edit self, offset: Size, word: Str, source: Source) {
  claim if (old self).is_before(offset) { @follows(old self, offset) }

  // The word has this correction now, unless it's new and over a limit. No other word's changes.
  spec has_place =
    (old self).get(word) is not none or (old @latest.size < 10_000 and word.size <= 128)
  claim if has_place { @get(word) == source } else { identical(self, old self) }
  claim every key: Text {
    @latest.get(key) == (old @latest).get(key) or key == learned.key_of(word)
  }

  if word.size > max_spelling_size { return }
  key = learned.key_of(word)
  if @latest.position(key) is some(entry) {
    if @latest.value_at(entry) == source { return }
    @changes.push(Change {
      offset: u32(offset),
      entry: u16(entry),
      earlier: @latest.value_at(entry),
    })
  } else {
    if @latest.size == max_words or word.size > lexicon.max_word_size { return }
    @changes.push(Change { offset: u32(offset), entry: u16(@latest.size), earlier: none })
  }

  @latest[key] = source
}

// Takes back the latest answer, which was for the word at `offset`. It may have changed nothing.
pub fn Remembered.undo(edit self, offset: Size) {
  claim every earlier: Remembered {
    if (old self).follows(earlier, offset) { @equals(earlier) }
  }

  claim if (old self).is_before(offset) { identical(self, old self) }

  if not (@changes.last() is some(last) and last.offset == offset) { return }
  change = @changes.remove(@changes.size - 1)
  match change.earlier {
    some(source) => @latest.value_at(change.entry) = source
    none => @latest.swap_remove(@latest.key_at(change.entry))
  }
}

// Has to be called between reviews, since offsets start again in each document.
pub fn Remembered.make_final(edit self) { @changes = [] }
