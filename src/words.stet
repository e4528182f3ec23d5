// Splits text into words. The text is any bytes, and needn't be valid UTF-8.
import unicode

const underscores = ascii_set("_")

// `start` is an offset in bytes.
pub data Word { start: Size, text: Str }

pub fn Word.end(self) -> Int { @start + @text.size }

pub type Kind =
  | letter
  | accent  // belongs to the letter before it
  | digit
  | joiner  // is part of a word only between two letters or digits, like an apostrophe
  | not_utf8
  | other

fn kind_of(c: Char) -> Kind {
  match c {
    'a'..='z' | 'A'..='Z' => :letter
    '0'..='9' => :digit
    '\'' | '\u{2019}' | '_' | '\u{ad}' | '\u{200c}' | '\u{200d}' => :joiner
    '\u{0}'..='\u{7f}' => :other
    else => {
      if unicode.is_letter(c) { return :letter }
      match unicode.category(c) {
        :nonspacing_mark | :spacing_mark => :accent
        :decimal_number => :digit
        else => :other
      }
    }
  }
}

// White space, and any ASCII mark that can't be inside a token.
pub spec fn is_separator(byte: u8) -> Bool {
  byte < 128 and not byte.is_letter() and not byte.is_digit() and byte != '\'' and byte != '_'
}

// Returns the kind and the size of the character that starts at `at`, which is inside the text.
pub fn character_at(text: [u8], at: Size) -> (Kind, Size) {
  require at < text.size
  claim 1 <= result.1 <= text.size - at

  // A character never swallows an ASCII byte that follows it, however damaged the text is.
  claim every i in at + 1..at + result.1 { text[at] >= 128 and text[i] >= 128 }
  claim if text[at].is_letter() { result.0 is :letter }
  claim if is_separator(text[at]) { result.0 is :other }

  (c, size) = text.decode_char(at) else return (:not_utf8, 1)
  (kind_of(c), size)
}

pub fn starts_token(text: [u8], at: Size) -> Bool {
  at < text.size and character_at(text, at).0 is :letter | :digit | :not_utf8
}

// Returns where the joiner at `at` ends. A run of underscores counts as one.
fn joiner_end(text: [u8], at: Size) -> Size {
  require at < text.size
  claim at < result <= text.size

  if text[at] == '_' { text.skip(at + 1, underscores) } else { at + character_at(text, at).1 }
}

// A token is a run of letters, digits and bytes that aren't UTF-8. Between any two of those it may
// have one joiner, or a run of underscores.
spec fn end_of_token(text: [u8], at: Size) -> Size {
  require at <= text.size
  decreases text.size - at
  claim at <= result <= text.size
  claim if starts_token(text, at) { result > at }
  claim every i in at..result { not is_separator(text[i]) }

  if at == text.size { return at }
  (kind, size) = character_at(text, at)
  next = if kind is :joiner { joiner_end(text, at) } else { at + size }
  is_over = kind is :other or (kind is :joiner and not starts_token(text, next))
  if is_over { at } else { end_of_token(text, next) }
}

spec fn is_spelled(token: Str) -> Bool {
  every c in token.chars { c != '_' and kind_of(c) is not :digit }
}

// Every word of the text from `at` on, in order.
pub spec fn words_from(text: [u8], at: Size) -> [Word] {
  decreases text.size - at

  if at >= text.size { return [] }
  if not starts_token(text, at) { return words_from(text, at + character_at(text, at).1) }
  end = end_of_token(text, at)
  if text[at..end].utf8() is some(token) and is_spelled(token) {
    [Word { start: at, text: token }] + words_from(text, end)
  } else {
    words_from(text, end)
  }
}

fn token_end(text: [u8], start: Size) -> Size {
  require start <= text.size
  claim start <= result <= text.size
  claim result == end_of_token(text, start)

  var at = start
  while at < text.size {
    invariant at <= text.size and end_of_token(text, at) == end_of_token(text, start)

    (kind, size) = character_at(text, at)
    match kind {
      :letter | :accent | :digit | :not_utf8 => at += size
      :joiner if starts_token(text, joiner_end(text, at)) => at = joiner_end(text, at)
      :joiner | :other => break
    }
  }

  at
}

// Tokens like "3rd" and "max_size" aren't words. Nor is one with a byte that isn't UTF-8, since
// that's likely a letter in another encoding, and replacing the rest would mangle the word.
fn as_word(token: [u8]) -> Str? {
  claim if result is some(word) { word.bytes == token }
  claim (result is not none) == (token.utf8() is some(text) and is_spelled(text))

  text = try token.utf8()
  if text.chars.any(c => c == '_' or kind_of(c) is :digit) { none } else { text }
}

// Returns the first word at or after `from`, which mustn't be in the middle of a token.
pub fn next_word(text: [u8], from: Size) -> Word? {
  claim if result is some(word) {
    from <= word.start
      and word.end() <= text.size
      and text[word.start..word.end()] == word.text.bytes
  }

  claim if result is some(word) { not word.text.is_empty() and not word.text.bytes.has(' ') }

  // No word is passed over, and the search can go on from the end of this one.
  claim match result {
    some(word) => words_from(text, from) == [word] + words_from(text, word.end())
    none => words_from(text, from).is_empty()
  }

  claim if result is some(word) { words_from(text, word.start) == words_from(text, from) }

  var at = from
  while at < text.size {
    // What has been passed over so far holds no word.
    invariant words_from(text, at) == words_from(text, from)

    if starts_token(text, at) {
      end = token_end(text, at)
      if as_word(text[at..end]) is some(word) { return Word { start: at, text: word } }
      at = end
    } else {
      at += character_at(text, at).1
    }
  }

  none
}

pub fn is_one_word(text: Str) -> Bool { next_word(text, 0) is some(word) and word.text == text }

// A run of ASCII letters that has white space, punctuation or the text's edge on each side.
pub spec fn is_plain_word(text: [u8], start: Size, end: Size) -> Bool {
  start < end <= text.size
    and every i in start..end { text[i].is_letter() }
    and (start == 0 or is_separator(text[start - 1]))
    and (end == text.size or is_separator(text[end]))
}

// Whatever bytes come before it, a plain word is found, and found whole.
pub proof fn finds_plain_word(text: [u8], from: Size, start: Size, end: Size) {
  require from <= start, is_plain_word(text, start, end)
  decreases start - from
  claim any word in words_from(text, from) { word.start == start and word.end() == end }

  if from == start {
    runs_to_its_end(text, start, start, end)
  } else if starts_token(text, from) {
    finds_plain_word(text, end_of_token(text, from), start, end)
  } else {
    finds_plain_word(text, from + character_at(text, from).1, start, end)
  }
}

proof fn runs_to_its_end(text: [u8], at: Size, start: Size, end: Size) {
  require start <= at <= end, is_plain_word(text, start, end)
  decreases end - at
  claim end_of_token(text, at) == end

  if at < end { runs_to_its_end(text, at + 1, start, end) }
}
