// Decides which words are doubtful.
import ./dictionary { Dictionary }
import ./learned { Learned }
import ./words { Word }

pub data Checker { dictionary: read Dictionary, taught: read Learned }

pub fn Checker.accepts(self, word: Str) -> Bool { @dictionary.accepts(word) or @taught.has(word) }

// The words from `from` on that are neither in the dictionary nor learned, in order.
pub spec fn Checker.unknown_words(self, prose: [u8], from: Size) -> [Word] {
  words.words_from(prose, from)
    .filter(word => not @dictionary.accepts(word.text) and not @taught.has(word.text))
}

// Whether a review of the phrase would find nothing to ask about.
pub fn Checker.accepts_all(self, phrase: Str) -> Bool {
  claim result == @unknown_words(phrase, 0).is_empty()

  var at: Size = 0
  while words.next_word(phrase, at) is some(word) {
    invariant @unknown_words(phrase, at) == @unknown_words(phrase, 0)

    if not @accepts(word.text) { return false }
    at = word.end()
  }

  true
}
