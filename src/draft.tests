test "a draft that isn't touched is the original" (original: List<u8>) {
  expect Draft.new(original).finish() == original
}

test "replacements may touch each other and the ends, and change the size" {
  var draft = Draft.new("abcdef")
  draft.replace(0, 1, "AAA")
  draft.replace(1, 2, "")
  draft.replace(5, 6, "F")
  expect draft.size() == 7
  expect draft.finish() == "AAAcdeF"
}

test "answers are taken back one at a time, as far as those that were made final" {
  var draft = Draft.new("ab cd ef gh")
  draft.replace(0, 2, "1")
  draft.make_final()
  draft.replace(3, 5, "2345")
  draft.keep(8)
  draft.undo()
  expect draft.position == 5 and draft.size() == 12
  draft.undo()
  expect draft.position == 2 and not draft.can_undo()
  expect draft.finish() == "1 cd ef gh"
}
