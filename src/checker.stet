// Decides which words are doubtful.
import ./dictionary { Dictionary }
import ./learned { Learned }
import ./words { Word }

pub data Checker { dictionary: read Dictionary, taught: read Learned }

pub fn Checker.accepts(self, word: Str) -> Bool { @dictionary.accepts(word) or @taught.has(word) }

// A word to ask the caller about. `start` is its offset in the document, in bytes.
pub data Doubt { start: Size, word: Text }

pub fn Doubt.end(self) -> Int { @start + @word.size }

// The words from `from` on that are neither in the dictionary nor learned, in order.
pub spec fn Checker.unknown_words(self, prose: [u8], from: Size) -> [Word] {
  words.words_from(prose, from)
    .filter(word => not @dictionary.accepts(word.text) and not @taught.has(word.text))
}

// Returns the first word at or after `from` that isn't accepted.
pub fn Checker.next_doubt(self, prose: [u8], from: Size) -> Doubt? {
  claim if result is some(doubt) {
    not @dictionary.accepts(doubt.word) and not @taught.has(doubt.word)
  }

  claim if result is some(doubt) {
    from <= doubt.start
      and doubt.end() <= prose.size
      and prose[doubt.start..doubt.end()] == doubt.word.bytes
  }

  claim if result is some(doubt) { not doubt.word.is_empty() and not doubt.word.bytes.has(' ') }

  // It's the first unknown word, and the others all come after it. It's none only if there is none.
  claim match result {
    some(doubt) => @unknown_words(prose, from)
      == [Word { start: doubt.start, text: doubt.word }] + @unknown_words(prose, doubt.end())
    none => @unknown_words(prose, from).is_empty()
  }

  var at = from
  while words.next_word(prose, at) is some(word) {
    invariant @unknown_words(prose, at) == @unknown_words(prose, from)

    if not @accepts(word.text) { return Doubt { start: word.start, word: word.text } }
    at = word.end()
  }

  none
}
