// The latest correction that one session's caller gave for each word.
import ./learned
import ./lexicon
import ./suggest { Source }

const max_words = 10_000

// The longest way to spell a word that's short enough to be added. With its accents taken apart,
// such a word has at most two characters for each byte, and each may be spelled in four bytes and a
// soft hyphen. Making the key of a 4 MiB word would hold up the other sessions.
const max_spelling_size = lexicon.max_word_size * 2 * (4 + 2)

pub type Remembered {
  latest: Map<Text, Source> = Map(),  // by the word's key, oldest first
}
  claim @latest.size <= 10_000

// What an answer did to an entry. `earlier` is none if it added it.
pub type Change { entry: u16, earlier: Source? }

pub fn Remembered.new() -> Remembered { Remembered {} }

spec fn Remembered.equals(self, other: Remembered) -> Bool {
  @latest.entry_list() == other.latest.entry_list()
}

// Whether `earlier` is what was remembered just before the change.
spec fn Remembered.follows(self, earlier: Remembered, change: Change) -> Bool {
  (entries, earlier_entries) = (@latest.entry_list(), earlier.latest.entry_list())
  match change.earlier {
    some(source) => change.entry < entries.size
      and earlier_entries == entries.with_item_at(change.entry, MapEntry {
        key: entries[change.entry].key,
        value: source,
      })
    none => change.entry == entries.size - 1 and earlier_entries == entries[..change.entry]
  }
}

pub fn Remembered.get(self, word: Str) -> Source? {
  if @latest.is_empty() or word.size > max_spelling_size { return none }
  @latest.get(learned.key_of(word))
}

// Remembers how the word was corrected, if it has a place or there's room for it.
pub fn Remembered.put(edit self, word: Str, source: Source) -> Change? {
  claim if result is some(change) { @follows(old self, change) } else { identical(self, old self) }

  // The word has this correction now, unless it's new and over a limit. No other word's changes.
  spec has_place =
    (old self).get(word) is not none or (old @latest.size < 10_000 and word.size <= 128)
  claim if has_place { @get(word) == source } else { identical(self, old self) }
  claim every key: Text {
    @latest.get(key) == (old @latest).get(key) or key == learned.key_of(word)
  }

  if word.size > max_spelling_size { return none }
  key = learned.key_of(word)
  change = if @latest.position(key) is some(entry) {
    if @latest.value_at(entry) == source { return none }
    Change { entry: u16(entry), earlier: @latest.value_at(entry) }
  } else {
    if @latest.size == max_words or word.size > lexicon.max_word_size { return none }
    Change { entry: u16(@latest.size), earlier: none }
  }

  @latest[key] = source
  change
}

// Takes back the latest change that still stands.
pub fn Remembered.undo(edit self, change: Change) {
  claim every earlier: Remembered {
    if (old self).follows(earlier, change) { @equals(earlier) }
  }

  match change.earlier {
    some(source) => @latest.value_at(change.entry) = source
    none => @latest.swap_remove(@latest.key_at(change.entry))
  }
}

// A stack that has each answer's change, or none. There may be two million answers, so one that
// changed nothing takes just a byte.
pub type History { has_changed: List<Bool> = [], changes: List<Change> = [] }

pub fn History.new() -> History { History {} }

// Whether this is `earlier`, with one more answer.
spec fn History.follows(self, earlier: History, latest: Change?) -> Bool {
  @has_changed == earlier.has_changed + [latest is not none] and match latest {
    some(change) => @changes == earlier.changes + [change]
    none => @changes == earlier.changes
  }
}

pub fn History.push(edit self, take latest: Change?) {
  claim @follows(old self, old latest)

  @has_changed.push(latest is not none)
  if take latest is some(change) { @changes.push(change) }
}

pub fn History.pop(edit self) -> Change? {
  require not @has_changed.is_empty()
  claim every earlier: History {
    every latest: Change? {
      if (old self).follows(earlier, latest) { self == earlier and result == latest }
    }
  }

  if @has_changed.remove(@has_changed.size - 1) { @changes.remove(@changes.size - 1) } else { none }
}
