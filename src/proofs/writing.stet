// Says what the rule for capitals means for words of the letters A to Z. These claims are about
// plain bytes, so they'd catch a slip in a helper that the rule shares with the code.
part of writing

spec fn is_all_small(word: Str) -> Bool {
  every byte in word.bytes { byte is 'a'..='z' }
}

// A correction of "teh" never gains a capital.
pub proof fn small_stays_small(original: Str, text: Str, cased: Str) {
  require follows(original, text, cased), is_all_small(original)
  claim cased == text

  has_only_small_letters(original)
}

// A correction of "TEH" never has a small letter.
pub proof fn capitals_stay_capitals(original: Str, text: Str, cased: Str) {
  require follows(original, text, cased)
  require original.size >= 2, every byte in original.bytes { byte is 'A'..='Z' }
  claim every byte in cased.bytes { byte is not 'a'..='z' }

  has_only_capitals(original)
}

// Where "the" corrects "Teh", it starts with a capital.
pub proof fn first_capital_stays(original: Str, text: Str, cased: Str) {
  require follows(original, text, cased)
  require original.bytes is ['A'..='Z', ..], is_all_small(text), text.size > 0
  require unicode.upper(text) returns _
  claim cased.bytes is ['A'..='Z', ..]

  starts_with_capital(original)
  has_only_small_letters(text)
  ascii_letters(text)
  if has_gained_capital(text, cased) {
    prove text.cut(' ').0 == text
    prove text.cut('\'').0 == text
    prove cased.char_list().first() is some('A'..='Z')
  }
}

proof fn ascii_letters(text: Str) {
  claim if text.size > 0 and text[0] < 128 { text.char_list().first() == Char(text[0]) }
  claim if every byte in text.bytes { byte < 128 } {
    text.char_list().size == text.size
      and every i in 0..text.size { text.char_list()[i] == Char(text[i]) }
  }
}

proof fn ascii_cases(c: Char) {
  claim if c is 'A'..='Z' { is_capital(c) }
  claim if c is 'a'..='z' { has_case(c) and not is_capital(c) }
  claim if c is 'a'..='z' { unicode.title_char(c) is 'A'..='Z' }
}

proof fn starts_with_capital(word: Str) {
  require word.bytes is ['A'..='Z', ..]
  claim word.char_list().filter(c => has_case(c)) is [first, ..] and is_capital(first)

  ascii_cases(Char(word[0]))
}

proof fn has_only_capitals(word: Str) {
  require every byte in word.bytes { byte is 'A'..='Z' }
  claim word.char_list().filter(c => has_case(c)).size == word.size
  claim every c in word.char_list().filter(c => has_case(c)) { is_capital(c) }

  ascii_letters(word)
  prove every c in word.char_list() { is_capital(c) }
}

proof fn has_only_small_letters(word: Str) {
  require is_all_small(word)
  claim every c in word.char_list() { c is 'a'..='z' and has_case(c) and not is_capital(c) }
}
