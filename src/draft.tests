import ./hunspell
import ./learned { Learned }

// Moves on to the next word that's neither settled nor "the", and returns it.
fn Draft.next_word(edit self) -> Text? {
  dictionary = hunspell.parse("", "1\nthe")
  taught = Learned.new()
  passage = @next_passage(Checker { dictionary, taught })
  @advance(passage)
  passage.word_after(@original)?.text
}

fn Draft.settle_word(edit self, spelling: Text, replacement: Text) {
  @settle(settlement_of(Map.of_pairs([(spelling, replacement)]), @prose, @position))
}

test "a draft that isn't touched is the original" (original: List<u8>) {
  expect Draft.new(original, original).finish() == original
}

test "replacements may touch each other and the ends, and change the size" {
  var draft = Draft.new("abcdef", "ab   f")
  draft.replace(1, "AAA")
  draft.replace(2, "")
  expect draft.next_word() == "f"
  draft.replace(6, "F")
  expect draft.size == 7
  expect draft.finish() == "AAAcdeF"
}

test "answers are taken back one at a time, as far as those that were made final" {
  var draft = Draft.new("ab cd ef gh", "ab cd ef gh")
  draft.replace(2, "1")
  draft.make_final()
  expect draft.next_word() == "cd"
  draft.replace(5, "2345")
  expect draft.next_word() == "ef"
  draft.keep(8)
  draft.undo()
  expect draft.next_word() == "ef" and draft.size == 12
  draft.undo()
  expect draft.next_word() == "cd" and not draft.can_undo()
  expect draft.finish() == "1 cd ef gh"
}

test "a settled spelling counts at once, and is replaced only in the prose that's still to come" {
  var draft = Draft.new("a a the b `a` a", "a a the b     a")
  draft.keep(1)
  draft.settle_word("a", "b b")
  expect draft.size == 19 and draft.finish() == "a b b the b `a` b b"
  expect draft.next_word() == "b" and draft.position == 8
  draft.replace(9, "")
  draft.settle_word("b", "")
  expect draft.next_word() is none
  expect draft.size == 18 and draft.finish() == "a b b the  `a` b b"
}

test "taking an answer back unsettles what it settled, and nothing else" {
  var draft = Draft.new("a b a b", "a b a b")
  draft.replace(1, "11")
  draft.settle_word("a", "11")
  expect draft.next_word() == "b"
  draft.replace(3, "222")
  draft.settle_word("b", "222")
  expect draft.next_word() is none
  draft.undo()
  expect draft.size == 9 and draft.finish() == "11 b 11 b"
}
