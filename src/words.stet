// Splits text into words. The text is any bytes, and needn't be valid UTF-8.
import unicode

// `start` is an offset in bytes.
pub data Word { start: Size, text: Str }

pub fn Word.end(self) -> Int { @start + @text.size }

pub type Kind =
  | letter
  | accent  // belongs to the letter before it
  | digit
  | joiner  // is part of a word only between two letters or digits, like an apostrophe
  | not_utf8
  | other

fn kind_of(c: Char) -> Kind {
  match c {
    'a'..='z' | 'A'..='Z' => :letter
    '0'..='9' => :digit
    '\'' | '\u{2019}' | '_' | '\u{ad}' | '\u{200c}' | '\u{200d}' => :joiner
    '\u{0}'..='\u{7f}' => :other
    else => {
      if unicode.is_letter(c) { return :letter }
      match unicode.category(c) {
        :nonspacing_mark | :spacing_mark => :accent
        :decimal_number => :digit
        else => :other
      }
    }
  }
}

// Returns the kind and the size of the character that starts at `at`, which is inside the text.
pub fn character_at(text: [u8], at: Size) -> (Kind, Size) {
  require at < text.size
  claim 1 <= result.1 <= text.size - at

  (c, size) = text.decode_char(at) else return (:not_utf8, 1)
  (kind_of(c), size)
}

pub fn starts_token(text: [u8], at: Size) -> Bool {
  at < text.size and character_at(text, at).0 is :letter | :digit | :not_utf8
}

// A token is a run of letters, digits and bytes that aren't UTF-8, with single joiners among them.
fn token_end(text: [u8], start: Size) -> Size {
  require start <= text.size
  claim start <= result <= text.size

  var at = start
  while at < text.size {
    (kind, size) = character_at(text, at)
    match kind {
      :letter | :accent | :digit | :not_utf8 => {}
      :joiner if starts_token(text, at + size) => {}
      :joiner | :other => break
    }

    at += size
  }

  at
}

// Tokens like "3rd" and "max_size" aren't words. Nor is one with a byte that isn't UTF-8, since
// that's likely a letter in another encoding, and replacing the rest would mangle the word.
fn as_word(token: [u8]) -> Str? {
  claim if result is some(word) { word.bytes == token }

  text = try token.utf8()
  for c in text.chars {
    if c == '_' or kind_of(c) is :digit { return none }
  }

  text
}

// Returns the first word at or after `from`, which mustn't be in the middle of a token.
pub fn next_word(text: [u8], from: Size) -> Word? {
  claim if result is some(word) {
    from <= word.start
      and word.end() <= text.size
      and text[word.start..word.end()] == word.text.bytes
  }

  var at = from
  while at < text.size {
    if starts_token(text, at) {
      end = token_end(text, at)
      if as_word(text[at..end]) is some(word) { return Word { start: at, text: word } }
      at = end
    } else {
      at += character_at(text, at).1
    }
  }

  none
}

pub fn is_one_word(text: Str) -> Bool { next_word(text, 0) is some(word) and word.text == text }
