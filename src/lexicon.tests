fn near(listed: [Text], typed: Str) -> Text {
  var lexicon = Lexicon.new()
  for word in listed { lexicon.add(word) }
  lexicon.near(typed).map(found => "{found.word}:{found.edits}").join(" ")
}

test "each kind of slip is one edit" {
  expect near(["word"], each("wodr", "wor", "worrd", "ward")) == "word:1"
  expect near(["слово"], "слвоо") == "слово:1"
}

test "capitals and accents are no edit at all" {
  expect near(["Paris", "préféré"], "paris") == "Paris:0"
  expect near(["Paris", "préféré"], "PREFERE") == "préféré:0"
}

test "a short word may be one edit away, and any other two" {
  expect near(["the", "tea", "to", "then"], "teh") == "the:1 tea:1"
  expect near(["phone", "phones"], "fone") == "phone:2"
}

expect near(["e-mail", "email", "mail2"], "emial") == "email:1"

// The Cyrillic letter shares a bit of the outline with "a".
table Letter | text: Str {
  a          | "a"
  b          | "b"
  c          | "c"
  d          | "d"
  cyrillic   | "\u{461}"
}

fn spell(letters: [Letter]) -> Text { letters.first_items(6).map(letter => letter.text).join("") }

test "the outline never rules out a word that is near" (listed: List<Letter>, typed: List<Letter>) {
  word = "a{spell(listed)}"
  slip = spell(typed)
  edits =
    distance.within(word.char_list(), slip.char_list(), if slip.char_count() < 4 { 1 } else { 2 })
  expect near([word], slip) == if edits is some(count) { "{word}:{count}" } else { "" }
}
