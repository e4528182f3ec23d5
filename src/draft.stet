// A document that is being corrected, from its start to its end.
import ./checker { Checker, Doubt }
import ./words { Word }

// What takes the place of each spelling. A word that's to be left alone replaces itself.
pub type Replacements = Map<Text, Text>

// How far a draft had got before an answer. It's kept small, since there may be two million.
data Mark { position: u32, done_size: u32, settled_count: u32, size: u32 }

// The text so far is `done`, followed by what's left of the original from `position` on, with its
// `settled` spellings replaced. They're only written out as the draft reaches them, so a word that
// occurs a million times takes one entry.
pub type Draft {
  pub readonly original: [u8],
  pub readonly prose: [u8],
  pub readonly position: Size = 0,
  done: List<u8> = [],
  pub readonly settled: Replacements = Map(),  // oldest first
  pub readonly size: Int,  // of the whole text
  marks: List<Mark> = [],  // one for each answer that can be taken back, oldest first
}
  claim @position <= @original.size and @prose.size == @original.size
  claim @size == @text().size

// The original from `at` on, with a replacement for each word of its prose that has one.
pub spec fn rewritten(original: [u8], prose: [u8], replacements: Replacements, at: Size) -> [u8] {
  decreases original.size - at

  if at >= original.size { return [] }
  match words.words_from(prose, at).first() {
    some(word) if at <= word.start < word.end() <= original.size => {
      written = match replacements.get(word.text) {
        some(replacement) => replacement.bytes
        none => original[word.start..word.end()]
      }

      original[at..word.start] + written + rewritten(original, prose, replacements, word.end())
    }
    else => original[at..]
  }
}

pub spec fn Draft.text_from(self, at: Size) -> [u8] { rewritten(@original, @prose, @settled, at) }

pub spec fn Draft.text(self) -> [u8] { @done + @text_from(@position) }

// The unknown words from `at` on that no answer has settled, in order.
pub spec fn Draft.open_words(self, checker: Checker, at: Size) -> [Word] {
  checker.unknown_words(@prose, at).filter(word => not @settled.has(word.text))
}

pub fn Draft.new(original: [u8], prose: [u8]) -> Draft {
  require prose.size == original.size
  claim result.text() == original and result.original == original and result.position == 0

  Draft { original, prose, size: original.size }
}

// The next part of a draft's text. It runs to the start of `doubt`, or else to the end.
pub data Passage { text: List<u8>, doubt: Doubt? }

// Reads on to the first word that's neither settled nor accepted, or with no checker, to the end.
pub fn Draft.next_passage(self, checker: Checker?) -> Passage {
  var text = List<u8>(), copied = @position, at = @position
  while words.next_word(@prose, at) is some(word) {
    if @settled.get(word.text) is some(replacement) {
      text.extend(@original[copied..word.start])
      text.extend(replacement)
      copied = word.end()
    } else if checker is some(known) and not known.accepts(word.text) {
      text.extend(@original[copied..word.start])
      return Passage { text, doubt: Doubt { start: word.start, word: word.text } }
    }

    at = word.end()
  }

  text.extend(@original[copied..])
  Passage { text, doubt: none }
}

pub fn Draft.advance(edit self, passage: Passage) {
  @done.extend(passage.text)
  @position = passage.doubt?.start else @original.size
}

// Replaces the original's bytes from here to `end`, as an answer that can be taken back.
pub fn Draft.replace(edit self, end: Size, replacement: [u8]) {
  require @position <= end <= @original.size
  claim @original == old @original and @position == end

  // Those bytes give way to the replacement, and every byte before and after them stays.
  spec later = (old self).text_from(end)
  claim (old self).text() == old @done + @original[old @position..end] + later
  claim @text() == old @done + replacement + later

  @marks.push(Mark {
    position: u32(@position),
    done_size: u32(@done.size),
    settled_count: u32(@settled.size),
    size: u32(@size),
  })

  @size += replacement.size - (end - @position)
  @done.extend(replacement)
  @position = end
}

// Moves on to `end` with no change. That's an answer too, so it can be taken back.
pub fn Draft.keep(edit self, end: Size) {
  require @position <= end <= @original.size
  claim @original == old @original and @position == end
  claim @text() == (old self).text()

  @replace(end, @original[@position..end])
}

// Replacements for spellings that aren't settled yet, and how many bytes they'd add to the text.
pub data Settlement { replacements: Replacements = Map(), growth: Int = 0 }

pub fn settlement_of(take replacements: Replacements, prose: [u8], from: Size) -> Settlement {
  var growth = 0, at = from
  while words.next_word(prose, at) is some(word) {
    if replacements.get(word.text) is some(text) { growth += text.size - word.text.size }
    at = word.end()
  }

  Settlement { replacements, growth }
}

// Settles those spellings from here on, as part of the latest answer.
pub fn Draft.settle(edit self, settlement: Settlement) {
  for spelling, replacement in settlement.replacements { @settled[spelling] = replacement }
  @size += settlement.growth
}

pub fn Draft.can_undo(self) -> Bool { not @marks.is_empty() }

// Takes back the latest answer that still stands, with all that it settled.
pub fn Draft.undo(edit self) {
  require @can_undo()

  mark = @marks.remove(@marks.size - 1)
  while @settled.size > mark.settled_count {
    @settled.swap_remove(@settled.key_at(@settled.size - 1))
  }

  @done.truncate(mark.done_size)
  @position = mark.position
  @size = mark.size
}

// After this, none of the answers so far can be taken back.
pub fn Draft.make_final(edit self) { @marks.clear() }

pub fn Draft.finish(self) -> List<u8> {
  claim result == @text()

  if @settled.is_empty() { return @done + @original[@position..] }
  @done + @next_passage(none).text
}
