test "a draft that isn't touched is the original" (original: List<u8>) {
  expect Draft.new(original).finish() == original
}

test "replacements may touch each other and the ends, and change the size" {
  var draft = Draft.new("abcdef")
  draft.replace(0, 1, "AAA")
  draft.replace(1, 2, "")
  draft.replace(5, 6, "F")
  expect draft.size() == 7
  expect draft.finish() == "AAAcdeF"
}
