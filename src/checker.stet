// Decides which words are doubtful.
import ./dictionary { Dictionary }
import ./learned { Learned }
import ./words

pub data Checker { dictionary: read Dictionary, taught: read Learned }

pub fn Checker.accepts(self, word: Str) -> Bool { @dictionary.accepts(word) or @taught.has(word) }

// A word to ask the caller about. `start` is its offset in the document, in bytes.
pub data Doubt { start: Size, word: Text }

pub fn Doubt.end(self) -> Int { @start + @word.size }

// Returns the first word at or after `from` that isn't accepted.
pub fn Checker.next_doubt(self, prose: [u8], from: Size) -> Doubt? {
  claim if result is some(doubt) {
    not @dictionary.accepts(doubt.word) and not @taught.has(doubt.word)
  }

  claim if result is some(doubt) {
    from <= doubt.start
      and doubt.end() <= prose.size
      and prose[doubt.start..doubt.end()] == doubt.word.bytes
  }

  var at = from
  while words.next_word(prose, at) is some(word) {
    if not @accepts(word.text) { return Doubt { start: word.start, word: word.text } }
    at = word.end()
  }

  none
}
