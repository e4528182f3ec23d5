// Works out what ALL does to the later occurrences of a word.
import ./checker { Checker, Doubt }
import ./draft { Draft, Replacements, Settlement, settlement_of }
import ./learned
import ./protocol
import ./suggest { Source }
import ./words
import ./writing

// What to do with each occurrence.
pub type Rule = pick(Source) | replace(Text) | exact(Text) | skip

// Returns none for an occurrence that stays unsettled.
fn Rule.replacement_for(self, checker: Checker, word: Str) -> Text? {
  match self {
    :pick(source) => suggest.correction_from(checker, source, word)
    :replace(text) => writing.adapt_typed(text, word)
    :exact(text) => text
    :skip => word
  }
}

// Each different spelling from `from` on, so that none is judged twice.
fn spellings_from(prose: [u8], from: Size) -> Set<Str> {
  var spellings = Set<Str>(), at = from
  while words.next_word(prose, at) is some(word) {
    spellings.add(word.text)
    at = word.end()
  }

  spellings
}

// Returns none if the replacements alone are more than a document may hold. It stops there, since a
// long one for each of a word's spellings could take a gigabyte.
pub fn settlement(draft: Draft, checker: Checker, doubt: Doubt, rule: Rule) -> Settlement? {
  key = learned.key_of(doubt.word)
  var replacements: Replacements = Map(), total_size = 0
  for spelling in spellings_from(draft.prose, doubt.end()) {
    if learned.key_of(spelling) != key { continue }
    if draft.settled.has(spelling) or checker.accepts(spelling) { continue }
    replacement = rule.replacement_for(checker, spelling) else continue
    total_size += replacement.size
    if total_size > protocol.max_corrected_size { return none }
    replacements[spelling] = replacement
  }

  settlement_of(replacements, draft.prose, doubt.end())
}
