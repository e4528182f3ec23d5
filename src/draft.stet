// A document that is being corrected, from its start to its end.

// How far a draft had got before an answer. It's kept small, since there may be two million.
data Mark { position: u32, done_size: u32 }

// The text so far is `done`, followed by what's left of the original from `position` on.
pub type Draft {
  pub readonly original: [u8],
  pub readonly position: Size,
  done: List<u8>,
  marks: List<Mark> = [],  // one for each answer that can be taken back, oldest first
}
  claim @position <= @original.size

pub spec fn Draft.text(self) -> [u8] { @done + @original[@position..] }

pub fn Draft.new(original: [u8]) -> Draft {
  claim result.text() == original and result.original == original and result.position == 0

  Draft { original, position: 0, done: [] }
}

pub fn Draft.size(self) -> Int {
  claim result == @text().size

  @done.size + @original.size - @position
}

// Replaces the bytes from `start` to `end` of the original.
pub fn Draft.replace(edit self, start: Size, end: Size, replacement: [u8]) {
  require @position <= start <= end <= @original.size
  claim @original == old @original and @position == end

  // Those bytes give way to the replacement, and every byte before and after them stays.
  spec earlier = (old self).text()
  spec ahead = earlier[..earlier.size - ((old @original).size - start)]
  claim earlier == ahead + @original[start..end] + @original[end..]
  claim @text() == ahead + replacement + @original[end..]

  @marks.push(Mark { position: u32(@position), done_size: u32(@done.size) })
  @done.extend(@original[@position..start])
  @done.extend(replacement)
  @position = end
}

// Moves on to `end` with no change. That's an answer too, so it can be taken back.
pub fn Draft.keep(edit self, end: Size) {
  require @position <= end <= @original.size
  claim @original == old @original and @position == end
  claim @text() == (old self).text()

  @marks.push(Mark { position: u32(@position), done_size: u32(@done.size) })
  @done.extend(@original[@position..end])
  @position = end
}

pub fn Draft.can_undo(self) -> Bool { not @marks.is_empty() }

// Takes back the latest `replace` or `keep` that still stands.
pub fn Draft.undo(edit self) {
  require @can_undo()

  mark = @marks.remove(@marks.size - 1)
  @done.truncate(mark.done_size)
  @position = mark.position
}

// After this, none of the answers so far can be taken back.
pub fn Draft.make_final(edit self) { @marks.clear() }

pub fn Draft.finish(take self) -> List<u8> {
  claim result == (old self).text()

  var text = take @done
  text.extend(@original[@position..])
  text
}
