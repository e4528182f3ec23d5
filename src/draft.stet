// A document that is being corrected, from its start to its end.

// The text so far is `done`, followed by what's left of the original from `position` on.
pub type Draft { pub readonly original: [u8], pub readonly position: Size, done: List<u8> }
  claim @position <= @original.size

pub spec fn Draft.text(self) -> [u8] { @done + @original[@position..] }

pub fn Draft.new(original: [u8]) -> Draft {
  claim result.text() == original and result.original == original and result.position == 0

  Draft { original, position: 0, done: [] }
}

pub fn Draft.size(self) -> Int {
  claim result == @text().size

  @done.size + @original.size - @position
}

// Replaces the bytes from `start` to `end` of the original.
pub fn Draft.replace(edit self, start: Size, end: Size, replacement: [u8]) {
  require @position <= start <= end <= @original.size
  claim @original == old @original and @position == end

  // Those bytes give way to the replacement, and every byte before and after them stays.
  spec earlier = (old self).text()
  spec ahead = earlier[..earlier.size - ((old @original).size - start)]
  claim earlier == ahead + @original[start..end] + @original[end..]
  claim @text() == ahead + replacement + @original[end..]

  @done.extend(@original[@position..start])
  @done.extend(replacement)
  @position = end
}

pub fn Draft.finish(take self) -> List<u8> {
  claim result == (old self).text()

  var text = take @done
  text.extend(@original[@position..])
  text
}
