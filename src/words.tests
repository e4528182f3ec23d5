pub fn all_words(text: [u8]) -> Text {
  var found = List<Str>(), from: Size = 0
  while next_word(text, from) is some(word) {
    found.push(word.text)
    from = word.end()
  }

  found.join(" ")
}

test "punctuation, hyphens and slashes separate words" {
  expect all_words("") == ""
  expect all_words("Well, (well-known) and/or—“quoted”...\r\nend")
    == "Well well known and or quoted end"
}

test "an apostrophe is part of a word only inside it" {
  expect all_words("'tis the cats' rock'n'roll, don’t ‘quote’ a''b")
    == "tis the cats rock'n'roll don’t quote a b"
}

test "accents and soft hyphens stay in their word, and an emoji isn't one" {
  expect all_words("cafe\u{301} naïve слово spel\u{ad}ling \u{2764}\u{fe0f}you")
    == "cafe\u{301} naïve слово spel\u{ad}ling you"
}

test "a token with a digit or an inner underscore isn't a word" {
  expect all_words("3rd mp3 1990's max_size _emphasis_ __bold__") == "emphasis bold"
}

test "a token with a byte that isn't UTF-8 isn't a word" {
  expect all_words(concat(["one caf", [u8(0xe9)], " na", [u8(0xef)], "ve two"])) == "one two"
}

expect next_word("é teh cat", 2) == Word { start: 3, text: "teh" }
expect is_one_word("don't") and not is_one_word(each("", "e-mail", "etc.", "a lot", "3rd"))

test "every word that's found is a word by itself too" (text: List<u8>) {
  for word in all_words(text).words() { expect is_one_word(word) }
}
