// Facts about a draft's text, and about taking an answer back.
part of draft

// An answer's result follows the draft that it was given, and a draft follows what UNDO makes of
// it. So UNDO gives back the very same draft, even with the same answers left to take back.
pub proof fn undo_restores(earlier: Draft, answered: Draft, later: Draft, undone: Draft) {
  require answered.follows(earlier), later.has_history_of(answered), later.follows(undone)
  claim undone.has_history_of(earlier) and undone.position == earlier.position
  claim undone.done == earlier.done and undone.size == earlier.size
  claim undone.settled.entry_list() == earlier.settled.entry_list()
}

proof fn unchanged(original: [u8], prose: [u8], replacements: Replacements, at: Size) {
  require replacements.is_empty(), at <= original.size <= 1 << 48
  decreases original.size - at
  claim rewritten(original, prose, replacements, at) == original[at..]

  if words.words_from(prose, at).first() is some(word)
      and at <= word.start < word.end() <= original.size {
    unchanged(original, prose, replacements, word.end())
  }
}

proof fn same_entries(original: [u8], prose: [u8], a: Replacements, b: Replacements, at: Size) {
  require a.entry_list() == b.entry_list(), original.size <= 1 << 48
  decreases original.size - at
  claim rewritten(original, prose, a, at) == rewritten(original, prose, b, at)

  if words.words_from(prose, at).first() is some(word)
      and at <= word.start < word.end() <= original.size {
    same_entries(original, prose, a, b, word.end())
  }
}

proof fn next_is(original: [u8], prose: [u8], replacements: Replacements, at: Size, word: Word) {
  require words.words_from(prose, at).first() == word
  require at <= word.start < word.end() <= original.size <= 1 << 48

  spec later = rewritten(original, prose, replacements, word.end())
  claim match replacements.get(word.text) {
    some(text) =>
      rewritten(original, prose, replacements, at) == original[at..word.start] + text.bytes + later
    none => rewritten(original, prose, replacements, at) == original[at..word.end()] + later
  }
}

proof fn first_word(prose: [u8], at: Size) {
  require prose.size <= 1 << 48
  decreases prose.size - at
  claim if words.words_from(prose, at).first() is some(word) {
    at <= word.start < word.end() <= prose.size
      and words.words_from(prose, at) == [word] + words.words_from(prose, word.end())
  }
}

proof fn grows_by(
  original: [u8],
  prose: [u8],
  earlier: Replacements,
  added: Replacements,
  both: Replacements,
  at: Size,
) {
  require prose.size == original.size, prose.size <= 1 << 48
  require every spelling, _ in added { not earlier.has(spelling) }
  require every word: Text { both.get(word) == (added.get(word) else earlier.get(word)) }
  decreases original.size - at
  claim rewritten(original, prose, both, at).size
    == rewritten(original, prose, earlier, at).size + growth_of(added, words.words_from(prose, at))

  first_word(prose, at)
  if words.words_from(prose, at).first() is some(word) {
    grows_by(original, prose, earlier, added, both, word.end())
  }
}
