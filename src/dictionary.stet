// The words of one language. Every stem is spelled out with its affixes once, when the dictionary
// is built, so that checking a word is a lookup.
import unicode
import ./affix { Group, Stem }
import ./lexicon { Lexicon }
import ./writing

pub data Entry {
  stem: Stem,
  needs_affix: Bool = false,         // The bare stem isn't a word.
  is_never_suggested: Bool = false,  // as for a rude word
}

// Whether the entry makes `word`, as the bare stem or with affixes that the stem allows.
spec fn makes(groups: [Group], entry: Entry, word: Text) -> Bool {
  (word == entry.stem.text and not entry.needs_affix) or affix.is_affixed(groups, entry.stem, word)
}

// Words are normalized only once they're whole, since an affix's accent may join the stem's letter.
spec fn lists(groups: [Group], entry: Entry, word: Text) -> Bool {
  any form: Text {
    makes(groups, entry, form) and writing.normalize(form) == word
  }
}

fn forms(groups: [Group], entry: Entry) -> List<Text> {
  claim every word: Text { result.has(word) == lists(groups, entry, word) }

  var words = affix.affixed_forms(groups, entry.stem)
  if not entry.needs_affix { words.push(entry.stem.text) }
  words.map(word => writing.normalize(word))
}

spec fn is_capitalized(word: Str, written: Str) -> Bool {
  writing.capitalize(word) returns _ and writing.capitalize(word) == written
}

spec fn is_in_capitals(word: Str, written: Str) -> Bool {
  writing.shout(word) returns _ and writing.shout(word) == written
}

spec fn is_plainly_capitalized(word: Str) -> Bool {
  writing.capitalize(word) returns _
    and unicode.lower(writing.capitalize(word)) returns _
    and (writing.capitalize(word) == word or unicode.lower(writing.capitalize(word)) == word)
}

pub type Dictionary {
  words: Set<Text> = Set(),
  in_capitals: Set<Text> = Set(),
  oddly_capitalized: Set<Text> = Set(),  // like "Ilık", which doesn't lower to its word, "ılık"
  never_suggested: Set<Text> = Set(),    // in capitals
  pub readonly lexicon: Lexicon = Lexicon.new(),
}
  claim every shouted in @in_capitals {
    any word in @words { is_in_capitals(word, shouted) }
  }
  claim every written in @oddly_capitalized {
    any word in @words { is_capitalized(word, written) }
  }

  // Each word can be found from its form in capitals, and from its capitalized form.
  claim every word in @words {
    writing.shout(word) returns _ and @in_capitals.has(writing.shout(word))
  }
  claim every word in @words {
    is_plainly_capitalized(word)
      or (writing.capitalize(word) returns _ and @oddly_capitalized.has(writing.capitalize(word)))
  }

fn Dictionary.add(edit self, word: Text, is_never_suggested: Bool) {
  claim every other: Text {
    @words.has(other) == (other == word or (old @words).has(other))
  }

  if @words.add(word) { @lexicon.add(word) }
  shouted = writing.shout(word)
  if is_never_suggested { @never_suggested.add(shouted) }
  @in_capitals.add(shouted)
  capitalized = writing.capitalize(word)
  if unicode.lower(capitalized) != word and capitalized != word {
    @oddly_capitalized.add(capitalized)
  }
}

fn Dictionary.add_entry(edit self, groups: [Group], entry: Entry) {
  claim every word: Text {
    @words.has(word) == ((old @words).has(word) or lists(groups, entry, word))
  }

  for word in forms(groups, entry) { @add(word, entry.is_never_suggested) }
}

pub fn build(groups: [Group], entries: [Entry]) -> Dictionary {
  claim every word: Text {
    result.words.has(word) == any entry in entries { lists(groups, entry, word) }
  }

  // A document may use any of them, just as its stem and affixes spell it.
  claim every word: Text {
    if any entry in entries { makes(groups, entry, word) } { result.accepts(word) }
  }

  var dictionary = Dictionary {}
  for i, entry in entries {
    invariant every word: Text {
      dictionary.words.has(word) == any k in 0..i { lists(groups, entries[k], word) }
    }

    dictionary.add_entry(groups, entry)
  }

  dictionary
}

// A word may be written as it's listed, with a capital at its start, or all in capitals.
spec fn may_write(word: Str, written: Str) -> Bool {
  word == written or is_in_capitals(word, written) or is_capitalized(word, written)
}

pub fn Dictionary.accepts(self, written: Str) -> Bool {
  claim if @words.has(writing.normalize(written)) { result }
  claim result == any word in @words { may_write(word, writing.normalize(written)) }

  word = writing.normalize(written)
  if @words.has(word) or @in_capitals.has(word) or @oddly_capitalized.has(word) { return true }
  lowered = unicode.lower(word)
  @words.has(lowered) and writing.capitalize(lowered) == word
}

pub fn Dictionary.is_never_suggested(self, written: Str) -> Bool {
  @never_suggested.has(writing.shout(writing.normalize(written)))
}
