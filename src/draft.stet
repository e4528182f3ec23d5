// A document that is being corrected, from its start to its end.
import ./checker { Checker }
import ./words { Word }

part proofs/draft

// What takes the place of each spelling. A word that's to be left alone replaces itself.
pub type Replacements = Map<Text, Text>

// How far a draft had got before an answer. It's kept small, since there may be two million.
data Mark {
  position: u32,
  done_size: u32,
  settled_count: u32,
  size: u32,
  done: ProofOnly<List<u8>>,
  settled: ProofOnly<Replacements>,
}

// The text so far is `done`, followed by what's left of the original from `position` on, with its
// `settled` spellings replaced. They're only written out as the draft reaches them, so a word that
// occurs a million times takes one entry.
pub type Draft {
  pub readonly original: [u8],
  pub readonly prose: [u8],
  pub readonly position: Size = 0,
  done: List<u8> = [],
  pub readonly settled: Replacements = Map(),  // oldest first
  pub readonly size: Int,  // of the whole text
  marks: List<Mark> = [],  // one for each answer that can be taken back, oldest first
}
  claim @position <= @original.size and @prose.size == @original.size
  claim @size == @text().size
  claim every at, byte in @prose { byte == @original[at] or byte == ' ' }

  // What the draft had at each mark is still there, at the start of what it has now.
  claim every mark in @marks {
    mark.position <= @original.size
      and mark.done_size <= @done.size
      and mark.settled_count <= @settled.size
      and mark.done == @done[..mark.done_size]
      and mark.settled.entry_list() == @settled.entry_list()[..mark.settled_count]
      and mark.size
        == mark.done_size + rewritten(@original, @prose, mark.settled, mark.position).size
  }

  claim every j in 0..@marks.size {
    every i in 0..j {
      @marks[i].done_size <= @marks[j].done_size
        and @marks[i].settled_count <= @marks[j].settled_count
    }
  }

// The original from `at` on, with a replacement for each word of its prose that has one.
pub spec fn rewritten(original: [u8], prose: [u8], replacements: Replacements, at: Size) -> [u8] {
  opaque

  require original.size <= 1 << 48
  decreases original.size - at

  if at >= original.size { return [] }
  match words.words_from(prose, at).first() {
    some(word) if at <= word.start < word.end() <= original.size => {
      written = match replacements.get(word.text) {
        some(replacement) => replacement.bytes
        none => original[word.start..word.end()]
      }

      original[at..word.start] + written + rewritten(original, prose, replacements, word.end())
    }
    else => original[at..]
  }
}

pub spec fn Draft.text_from(self, at: Size) -> [u8] { rewritten(@original, @prose, @settled, at) }

pub spec fn Draft.text(self) -> [u8] { @done + @text_from(@position) }

// The unknown words from `at` on that no answer has settled, in order.
pub spec fn Draft.open_words(self, checker: Checker, at: Size) -> [Word] {
  checker.unknown_words(@prose, at).filter(word => not @settled.has(word.text))
}

// Whether the original's bytes from here to `end` come next in the text, unchanged.
pub spec fn Draft.is_open_to(self, end: Int) -> Bool {
  @position <= end <= @original.size
    and @text_from(@position) == @original[@position..end] + @text_from(end)
}

pub spec fn Draft.stands_at(self, word: Word) -> Bool {
  opaque
  @position == word.start
    and @is_open_to(word.end())
    and @original[word.start..word.end()] == word.text.bytes
}

// Whether `earlier` is the draft as it was just before the latest answer that still stands.
pub spec fn Draft.follows(self, earlier: Draft) -> Bool {
  opaque
  mark = @marks.last() else return false
  earlier.original == @original
    and earlier.prose == @prose
    and earlier.position == mark.position
    and earlier.size == mark.size
    and earlier.done == mark.done
    and earlier.settled.entry_list() == mark.settled.entry_list()
    and identical(earlier.marks, @marks[..@marks.size - 1])
}

pub spec fn Draft.has_history_of(self, other: Draft) -> Bool {
  @original == other.original and @prose == other.prose and identical(@marks, other.marks)
}

pub fn Draft.new(original: [u8], prose: [u8]) -> Draft {
  require prose.size == original.size
  proved require every at, byte in prose { byte == original[at] or byte == ' ' }
  claim result.text() == original and result.original == original and result.position == 0
  claim result.prose == prose and result.settled.is_empty() and not result.can_undo()

  proof unchanged(original, prose, Map(), 0)
  Draft { original, prose, size: original.size }
}

// The next part of a draft's text. It runs to the word that lies between the offsets `stop`, or
// else to the end. It's made on another thread, which can't hand back a borrow such as a Word.
pub data Passage { text: List<u8>, stop: (Size, Size)? }

pub fn Passage.word_after(self, original: [u8]) -> Word? {
  from original

  (start, end) = try @stop
  bytes = try original.slice(start, end)
  Word { start, text: try bytes.utf8() }
}

pub spec fn Draft.leads_with(self, passage: Passage) -> Bool {
  if passage.stop is none { return @text_from(@position) == passage.text }
  word = passage.word_after(@original) else return false
  @position <= word.start
    and word.end() <= @original.size
    and @original[word.start..word.end()] == word.text.bytes
    and @text_from(@position) == passage.text + @text_from(word.start)
    and @text_from(word.start) == word.text.bytes + @text_from(word.end())
}

// Reads on to the first word that's neither settled nor accepted, or with no checker, to the end.
pub fn Draft.next_passage(self, checker: Checker?) -> Passage {
  claim @leads_with(result)
  claim match checker {
    some(known) => result.word_after(@original) == @open_words(known, @position).first()
    none => result.stop is none
  }

  claim if checker is some(known) and result.word_after(@original) is some(word) {
    not known.taught.has(word.text) and not known.dictionary.accepts(word.text)
  }

  var text = List<u8>(), copied = @position, at = @position
  while words.next_word(@prose, at) is some(word) {
    invariant @position <= copied <= at <= @original.size
    invariant @text_from(@position) == text + @original[copied..at] + @text_from(at)
    invariant if checker is some(known) { @open_words(known, at) == @open_words(known, @position) }

    proof next_is(@original, @prose, @settled, at, word)
    proof next_is(@original, @prose, @settled, word.start, word)
    if @settled.get(word.text) is some(replacement) {
      text.extend(@original[copied..word.start])
      text.extend(replacement)
      copied = word.end()
    } else if checker is some(known) and not known.accepts(word.text) {
      text.extend(@original[copied..word.start])
      prove @original[word.start..word.end()] == word.text.bytes
      return Passage { text, stop: (word.start, word.end()) }
    }

    at = word.end()
  }

  text.extend(@original[copied..])
  Passage { text, stop: none }
}

pub fn Draft.advance(edit self, passage: Passage) {
  proved require @leads_with(passage)
  claim @text() == (old self).text()
  claim @has_history_of(old self) and identical(@settled, old @settled)
  claim if passage.word_after(@original) is some(word) { @stands_at(word) }

  @done.extend(passage.text)
  @position = if passage.stop is some((start, _)) { start } else { @original.size }
}

// Replaces the original's bytes from here to `end`, as an answer that can be taken back.
pub fn Draft.replace(edit self, end: Size, replacement: [u8]) {
  require @position <= end <= @original.size
  proved require @is_open_to(end)
  claim @follows(old self) and @position == end and identical(@settled, old @settled)

  // Those bytes give way to the replacement, and every byte before and after them stays.
  spec later = (old self).text_from(end)
  claim (old self).text() == old @done + @original[old @position..end] + later
  claim @text() == old @done + replacement + later

  @answer(end, replacement)
}

// Marks where the draft is, so that the answer can be taken back, and then moves it on.
fn Draft.answer(edit self, end: Size, replacement: [u8]) {
  proved require @is_open_to(end)

  @marks.push(Mark {
    position: u32(@position),
    done_size: u32(@done.size),
    settled_count: u32(@settled.size),
    size: u32(@size),
    done: proof_only(@done),
    settled: proof_only(@settled),
  })

  @size += replacement.size - (end - @position)
  @done.extend(replacement)
  @position = end
}

// Moves on to `end` with no change. That's an answer too, so it can be taken back.
pub fn Draft.keep(edit self, end: Size) {
  require @position <= end <= @original.size
  proved require @is_open_to(end)
  claim @follows(old self) and @position == end and identical(@settled, old @settled)
  claim @text() == (old self).text()

  @answer(end, @original[@position..end])
}

// Replacements for spellings that aren't settled yet, and how many bytes they'd add to the text.
pub data Settlement { replacements: Replacements = Map(), growth: Int = 0 }

pub spec fn growth_of(replacements: Replacements, later: [Word]) -> Int {
  later.sum(word => if replacements.get(word.text) is some(text) {
    text.size - word.text.size
  } else {
    0
  })
}

pub fn settlement_of(take replacements: Replacements, prose: [u8], from: Size) -> Settlement {
  claim identical(result.replacements, old replacements)
  claim result.growth == growth_of(result.replacements, words.words_from(prose, from))

  var growth = 0, at = from
  while words.next_word(prose, at) is some(word) {
    invariant growth + growth_of(replacements, words.words_from(prose, at))
      == growth_of(replacements, words.words_from(prose, from))

    if replacements.get(word.text) is some(text) { growth += text.size - word.text.size }
    at = word.end()
  }

  Settlement { replacements, growth }
}

pub spec fn Draft.can_settle(self, settlement: Settlement, from: Size) -> Bool {
  settlement.growth == growth_of(settlement.replacements, words.words_from(@prose, from))
    and every spelling, _ in settlement.replacements { not @settled.has(spelling) }
}

// Settles those spellings from here on, as part of the latest answer.
pub fn Draft.settle(edit self, settlement: Settlement) {
  proved require @can_settle(settlement, @position)
  claim @has_history_of(old self) and @position == old @position and @done == old @done
  claim every word: Text {
    @settled.get(word) == (settlement.replacements.get(word) else (old @settled).get(word))
  }

  spec earlier = @settled
  add_all(edit @settled, settlement.replacements)
  proof grows_by(@original, @prose, earlier, settlement.replacements, @settled, @position)
  @size += settlement.growth
}

fn add_all(edit settled: Replacements, added: Replacements) {
  proved require every spelling, _ in added { not settled.has(spelling) }
  claim settled.entry_list() == (old settled).entry_list() + added.entry_list()
  claim every word: Text {
    settled.get(word) == (added.get(word) else (old settled).get(word))
  }

  for i in 0..added.size { settled[added.key_at(i)] = added.value_at(i) }
}

fn keep_oldest(edit settled: Replacements, count: Size) {
  require count <= settled.size
  claim settled.entry_list() == (old settled).entry_list()[..count]

  while settled.size > count { settled.swap_remove(settled.key_at(settled.size - 1)) }
}

pub fn Draft.can_undo(self) -> Bool { not @marks.is_empty() }

// Takes back the latest answer that still stands, with all that it settled.
pub fn Draft.undo(edit self) {
  require @can_undo()
  claim (old self).follows(self)

  mark = @marks.remove(@marks.size - 1)
  keep_oldest(edit @settled, mark.settled_count)
  proof same_entries(@original, @prose, @settled, mark.settled, mark.position)
  @done.truncate(mark.done_size)
  @position = mark.position
  @size = mark.size
}

// After this, none of the answers so far can be taken back.
pub fn Draft.make_final(edit self) {
  claim not @can_undo()

  @marks.clear()
}

pub fn Draft.finish(self) -> List<u8> {
  claim result == @text()

  prove if @settled.is_empty() { @text_from(@position) == @original[@position..] } by {
    unchanged(@original, @prose, @settled, @position)
  }

  if @settled.is_empty() { return @done + @original[@position..] }
  @done + @next_passage(none).text
}
