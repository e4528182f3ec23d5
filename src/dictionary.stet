// The words of one language. Every stem is spelled out with its affixes once, when the dictionary
// is built, so that checking a word is a lookup.
import unicode
import ./affix { Group, Stem }
import ./writing

pub data Entry {
  stem: Stem,
  needs_affix: Bool = false,  // The bare stem isn't a word.
}

// Whether the entry makes `word`, as the bare stem or with affixes that the stem allows.
spec fn makes(groups: [Group], entry: Entry, word: Text) -> Bool {
  (word == entry.stem.text and not entry.needs_affix) or affix.is_affixed(groups, entry.stem, word)
}

fn forms(groups: [Group], entry: Entry) -> List<Text> {
  claim every word: Text { result.has(word) == makes(groups, entry, word) }

  var words = affix.affixed_forms(groups, entry.stem)
  if not entry.needs_affix { words.push(entry.stem.text) }
  words
}

spec fn is_in_capitals(word: Str, written: Str) -> Bool {
  unicode.upper(word) returns _ and unicode.upper(word) == written
}

pub type Dictionary { words: Set<Text> = Set(), in_capitals: Set<Text> = Set() }
  claim every shouted in @in_capitals {
    any word in @words { is_in_capitals(word, shouted) }
  }

fn Dictionary.add(edit self, word: Text) {
  claim every other: Text {
    @words.has(other) == (other == word or (old @words).has(other))
  }

  @words.add(word)
  @in_capitals.add(unicode.upper(word))
}

pub fn build(groups: [Group], entries: [Entry]) -> Dictionary {
  claim every word: Text {
    result.words.has(word) == any entry in entries { makes(groups, entry, word) }
  }

  var dictionary = Dictionary {}
  for entry in entries {
    for word in forms(groups, entry) { dictionary.add(word) }
  }

  dictionary
}

// A word may be written as it's listed, with a capital at its start, or all in capitals.
spec fn may_write(word: Str, written: Str) -> Bool {
  word == written
    or is_in_capitals(word, written)
    or (writing.capitalize(word) returns _ and writing.capitalize(word) == written)
}

pub fn Dictionary.accepts(self, written: Str) -> Bool {
  claim if @words.has(writing.normalize(written)) { result }
  claim if result {
    any word in @words { may_write(word, writing.normalize(written)) }
  }

  word = writing.normalize(written)
  if @words.has(word) or @in_capitals.has(word) { return true }
  lowered = unicode.lower(word)
  @words.has(lowered) and writing.capitalize(lowered) == word
}
