// The words that one session has been taught. They take no affixes, since no stem allows any.
import unicode
import ./lexicon { Lexicon }
import ./writing

pub const max_total_size = 256 << 10  // in bytes, which is some 30,000 words

pub type Learned {
  keys: Set<Text> = Set(),
  pub readonly total_size: Size = 0,
  pub readonly lexicon: Lexicon = Lexicon.new(),
}
  claim @total_size <= max_total_size

  // Nothing is ever forgotten.
  claim every method {
    every key in old @keys { @keys.has(key) }
  }

pub fn Learned.new() -> Learned {
  claim every word: Text { not result.has(word) }

  Learned {}
}

// A word that was learned at the start of a sentence is the same word in the middle of one.
// Lowering it first joins capitals that share a small letter, such as "İ" and "I".
pub fn key_of(word: Str) -> Text { writing.shout(unicode.lower_simple(writing.normalize(word))) }

pub fn Learned.has(self, word: Str) -> Bool {
  claim result == @has_key(key_of(word))

  not @keys.is_empty() and @keys.has(key_of(word))
}

pub spec fn Learned.has_key(self, key: Text) -> Bool { @keys.has(key) }

// A function of its own, so that claims can ask which keys were added.
fn add_key(edit keys: Set<Text>, key: Text) -> Bool { keys.add(key) }

// Returns false if there's no room for the word.
pub fn Learned.add(edit self, word: Str) -> Bool {
  claim result == (old @total_size + word.size <= max_total_size)
  claim if result { @has(word) }
  claim every other: Text {
    @has(other) == ((old self).has(other) or (result and key_of(other) == key_of(word)))
  }

  if @total_size + word.size > max_total_size { return false }
  if add_key(edit @keys, key_of(word)) { @lexicon.add(writing.normalize(word)) }
  @total_size += word.size
  true
}
