// Works out what ALL does to the later occurrences of a word.
import ./checker { Checker }
import ./draft { Draft, Replacements, Settlement, settlement_of }
import ./learned
import ./protocol { Choice }
import ./suggest { Suggestion }
import ./words { Word }
import ./writing

// Whether the choice may put `replacement` in the place of an occurrence that's spelled `word`.
spec fn gives(choice: Choice<Suggestion>, checker: Checker, word: Str, replacement: Text) -> Bool {
  match choice {
    :pick(_) => suggest.is_written_like(word, replacement)
      and checker.unknown_words(replacement, 0).is_empty()
    :replace(text) => if writing.has_capital(text) {
      replacement == text
    } else {
      writing.follows(word, text, replacement)
    }
    :exact(text) => replacement == text
    :skip => replacement == word
  }
}

// Returns none for an occurrence that stays unsettled.
fn later_replacement(choice: Choice<Suggestion>, checker: Checker, word: Str) -> Text? {
  claim if result is some(replacement) {
    gives(choice, checker, word, replacement)
  } else {
    choice is :pick(_)
  }

  match choice {
    :pick(picked) => suggest.correction_from(checker, picked.source, word)
    :replace(text) => writing.adapt_typed(text, word)
    :exact(text) => text
    :skip => word
  }
}

// Each different spelling from `from` on, so that none is judged twice.
fn spellings_from(prose: [u8], from: Size) -> Set<Str> {
  var spellings = Set<Str>(), at = from
  while words.next_word(prose, at) is some(word) {
    spellings.add(word.text)
    at = word.end()
  }

  spellings
}

// Whether the spelling is the word that was asked about, and would be questioned.
pub spec fn is_repeat(checker: Checker, asked: Word, spelling: Str) -> Bool {
  learned.key_of(spelling) == learned.key_of(asked.text)
    and not checker.dictionary.accepts(spelling)
    and not checker.taught.has(spelling)
}

// Returns none if the replacements alone are more than a document may hold. It stops there, since a
// long one for each of a word's spellings could take a gigabyte.
pub fn settlement(
  draft: Draft,
  checker: Checker,
  asked: Word,
  choice: Choice<Suggestion>,
) -> Settlement? {
  claim if result is some(found) { draft.can_settle(found, asked.end()) }
  claim if result is some(found) {
    every spelling, replacement in found.replacements {
      is_repeat(checker, asked, spelling) and gives(choice, checker, spelling, replacement)
    }
  }

  key = learned.key_of(asked.text)
  var replacements: Replacements = Map(), total_size = 0
  for spelling in spellings_from(draft.prose, asked.end()) {
    invariant every word, text in replacements {
      not draft.settled.has(word)
        and is_repeat(checker, asked, word)
        and gives(choice, checker, word, text)
    }

    if learned.key_of(spelling) != key { continue }
    if draft.settled.has(spelling) or checker.accepts(spelling) { continue }
    replacement = later_replacement(choice, checker, spelling) else continue
    total_size += replacement.size
    if total_size > protocol.max_corrected_size { return none }
    replacements[spelling] = replacement
  }

  settlement_of(replacements, draft.prose, asked.end())
}
